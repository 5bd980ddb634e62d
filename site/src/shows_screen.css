.show-cards { display: grid; grid-template-columns: repeat(auto-fill, minmax(min(21rem, 100%), 1fr)); gap: 1rem }
.show-card { color: inherit; text-decoration: none }
.show-card:hover { border-color: var(--primary) }

.strip { display: flex; gap: 1px; height: .75rem; overflow: hidden; border-radius: 4px; background: var(--muted) }
.strip span { background: var(--area) }
.strip .area-0 { opacity: .3 }
