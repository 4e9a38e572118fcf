.logbook { width: 40rem; --background: var(--panel); --card: var(--panel) }
