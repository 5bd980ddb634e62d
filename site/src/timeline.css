/* It's dark in either mode, like a monitor in the gallery. */
.timeline { display: grid; gap: .75rem; margin: 0; padding: 1rem; border-radius: calc(var(--radius) * 1.5); background: #151933; color: var(--foreground); font-size: .8rem }
.scroller { overflow-x: auto; isolation: isolate }
.lanes { display: grid; grid-template-columns: max-content 1fr; min-width: min-content; row-gap: .35rem }
.lane-name { position: sticky; left: 0; z-index: 3; align-content: center; padding-right: 1rem; background: #151933; color: var(--area); font-weight: 600 }

.marks { position: relative; height: 1.25rem; overflow: hidden; color: var(--muted-foreground); font-variant-numeric: tabular-nums }
.marks span { position: absolute; padding-left: .3rem; border-left: 1px solid #fff4 }

.lane { position: relative; height: 2.25rem; border-radius: 4px; background: #ffffff08 }
.lane > div { position: absolute; inset-block: 0 }
.lane > .now { z-index: 2; inset-block: -.35rem 0; width: 2px; background: #ff4d4d }

.on-camera { display: grid; align-content: center; justify-items: start; overflow: clip; border-radius: 4px; outline: 1px solid #151933; background: var(--area); color: #10132a; font-size: .72rem; font-weight: 600; line-height: 1.15 }

/* A long segment's title follows the scrolling, just clear of the areas' names. */
.on-camera span { position: sticky; left: 5.5rem; padding-inline: .35rem }

.free { --stripe: color-mix(in srgb, var(--area) 22%, transparent); background: repeating-linear-gradient(-45deg, var(--stripe) 0 2px, transparent 2px 7px) }
.free.is-short { --stripe: #ff5c5c99; box-shadow: inset 0 0 0 1px #ff5c5c }
.shortfall { position: absolute; top: 0; right: 0; z-index: 1; padding-inline: .3rem; background: #c62828; color: #fff; white-space: nowrap }

.job { border-radius: 1rem; outline: 1px solid #151933; background: #f2f4ff }
.job.is-done { background: #4ade80 }
.lane > .job { inset-block: auto .35rem; height: .5rem }

figcaption { --gap: .25rem 1.25rem; --area: #98a2b3; justify-content: end; margin: 0; color: var(--muted-foreground); font-size: inherit }
figcaption span { display: flex; align-items: center; gap: .4rem }
figcaption i { width: 1.25rem; height: .8rem }
figcaption .job { height: .4rem }

@media print {
  .timeline { display: none }
}
