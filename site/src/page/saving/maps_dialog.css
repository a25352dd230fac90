h3 { margin: 20px 0 8px; font: 600 14px var(--font-sans); }
h3 small, .note { font-size: 12px; font-weight: normal; color: var(--faint); }
.alert { margin: 8px 0 0; }
.note { margin: 0; }

form { display: flex; flex-direction: row; align-items: end; gap: 8px; max-width: none; }
form button { align-self: end; }
label { flex: 1; min-width: 0; }

ul { display: grid; gap: 4px; margin: 0; padding: 0; list-style: none; outline: none; }
li { display: flex; align-items: center; gap: 4px; margin: 0; padding: 6px 6px 6px 12px; border-radius: 6px; background: var(--raised); }
li div { flex: 1; display: flex; flex-wrap: wrap; align-items: center; gap: 2px 8px; min-width: 0; }
li b { white-space: pre-wrap; overflow-wrap: anywhere; }
