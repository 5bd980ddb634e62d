.setups { display: grid; gap: .75rem }
.setup { display: grid; grid-template-columns: minmax(0, 2fr) minmax(0, 3fr); align-items: start; gap: .75rem 2.5rem; padding-block: 1rem; break-inside: avoid }
.setup.is-short { border-color: var(--destructive) }
.setup > * { margin: 0 }
.about { display: grid; gap: .4rem; overflow-wrap: anywhere }
.work { display: grid }
.add { justify-self: end }

/* A segment with no jobs takes just one line. */
.setup.is-bare { align-items: center; padding-block: .15rem; border-color: transparent; background: none; box-shadow: none }
.is-bare h3 { font-weight: 450 }
.is-bare .work { grid-auto-flow: column; align-items: center }

@media (width < 48rem) {
  .setup { grid-template-columns: minmax(0, 1fr) }
  .setup.is-bare { gap: 0 }
}

@media print {
  .setup.is-bare, .add, .setup-notices { display: none }
}
