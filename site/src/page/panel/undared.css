ul { display: grid; gap: 5px; margin: 0; padding: 0; list-style: none; }
p { margin: 0; font-size: 13px; color: var(--green); }

li {
  display: flex;
  align-items: center;
  justify-content: space-between;
  padding-left: 9px;
  border-left: 4px dotted var(--reason);
  font-size: 13px;
  line-height: 1.2;
}

li small { display: block; font-size: 11px; color: color-mix(in srgb, var(--reason), white 50%); }

.no_road { --reason: #8a4dff; }
.out_of_range { --reason: #1f78ff; }
.long_lines { --reason: #f03cb4; }
