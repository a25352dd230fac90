.popup {
  --background: var(--night);
  --card: var(--night);
  --foreground: var(--cream);
  --muted: var(--raised);
  --muted-foreground: var(--faint);
  --secondary: #4b3d53;
  --accent: #43364a;
  --border: #43364a;
  width: 460px;
  border-color: #5a4a5e;
  color: var(--cream);
  background: var(--night);
}

.popup.wide { width: 1040px; }

header { display: flex; align-items: start; justify-content: space-between; gap: 8px; margin-bottom: 12px; }
h2 { margin: 0; font: bold 20px/1.3 var(--font-heading); color: var(--sand); overflow-wrap: anywhere; }

@media (max-width: 600px) { .popup { max-width: calc(100vw - 12px); padding: 14px 12px; } }
