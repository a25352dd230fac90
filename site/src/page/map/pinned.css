.pinned { position: absolute; translate: -50% -50%; width: max-content; pointer-events: none; }
