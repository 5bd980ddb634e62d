.crew { display: grid; grid-template-columns: repeat(auto-fill, minmax(min(20rem, 100%), 1fr)); align-items: start; gap: 1rem }
.crew section { display: grid; gap: .5rem; break-inside: avoid }
.crew section > * { margin: 0 }

.job-text { display: grid; flex: 1; grid-template-columns: minmax(0, 1fr) auto; align-items: center; gap: .25rem .75rem; overflow-wrap: anywhere }
.job-text strong { font-weight: 550 }
.purpose { grid-column: 1 / -1 }

/* The whole row is the checkbox's label, so it can be hit in the dark, with gloves on. */
.mine { display: grid; gap: .5rem; margin: 0; padding: 0; list-style: none }
.mine li { margin: 0 }
.my-job { display: flex; align-items: center; gap: .9rem; width: 100%; padding: .85rem 1rem; border: 1px solid var(--border); border-radius: var(--radius); font-size: 1.06em; cursor: pointer }
.my-job input { flex: none; width: 1.6rem; height: 1.6rem }
.my-job.is-next { border-color: var(--primary); background: var(--selected) }
.my-job.is-done strong { color: var(--muted-foreground); text-decoration: line-through }
.recheck { grid-template-columns: 1fr auto; align-items: center; gap: .75rem; margin-top: .25rem }

@media print {
  .print { display: none }
}
