.nil { color: #9a8a98; }

@media (min-width: 960px) { .pairs :global(td:first-child) { white-space: nowrap; } }
