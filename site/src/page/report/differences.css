.differences :global(td:not(:first-child)) { font-weight: 600; white-space: nowrap; }
.differences :global(td.first) { color: var(--sand); }
.differences :global(td.second) { color: var(--followed); }
