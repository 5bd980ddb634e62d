.show-cards { display: grid; grid-template-columns: repeat(auto-fill, minmax(min(21rem, 100%), 1fr)); gap: 1rem }
.show-card { position: relative; min-width: 0; isolation: isolate }
.show-card.is-next { grid-column: 1 / -1 }
.show-card:hover { border-color: var(--primary) }

/* The title's link covers the whole card. */
.show-card a { color: inherit; text-decoration: none }
.show-card a::after { content: ""; position: absolute; inset: 0; z-index: 1 }

/* The timeline is above that link, so that it can be scrolled. */
.chart { position: relative; z-index: 2; min-width: 0; cursor: pointer }

.strip { display: flex; gap: 1px; height: .75rem; overflow: hidden; border-radius: 4px; background: var(--muted) }
.strip span { background: var(--area) }
.strip .area-0 { opacity: .3 }
