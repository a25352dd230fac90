h2 { font-size: 18px; }
p { margin: 0 0 10px; color: inherit; }
footer { margin-top: 16px; }
