h2 { font-size: 18px; }
p { margin: 0 0 10px; color: inherit; }

/* The focus starts at a button here, so the help would open scrolled down if they were out of view. */
.help { padding-bottom: 0; }
footer { position: sticky; bottom: 0; margin-top: 12px; padding: 12px 0 16px; background: inherit; }
footer { box-shadow: 0 -12px 10px -8px rgb(0 0 0 / 0.7); }
