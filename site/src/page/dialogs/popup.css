.popup {
  --background: var(--night);
  --popover: var(--night);
  --card: var(--night);
  --foreground: var(--cream);
  --muted: var(--raised);
  --muted-foreground: var(--faint);
  --secondary: var(--button-fill);
  --accent: var(--hovered);
  --border: var(--hovered);
  width: 460px;
  padding-top: 0;
  scroll-padding-top: 64px;
  border-color: var(--rim);
  color: var(--cream);
  background: var(--night);
}

.popup.wide { width: 1040px; }

/* It stays in view, since on a phone there's no other way to close a long report. */
header {
  position: sticky;
  top: 0;
  z-index: 5;
  display: flex;
  align-items: start;
  justify-content: space-between;
  gap: 8px;
  padding: 18px 0 10px;
  background: var(--night);
}

h2 { margin: 0; font: bold 20px/1.3 var(--font-heading); color: var(--sand); overflow-wrap: anywhere; }

@media (max-width: 600px) { .popup { max-width: calc(100vw - 12px); padding: 0 12px 14px; } }
