/* The whole row is the checkbox's label, so it can be hit in the dark, with gloves on. */
.mine { display: grid; gap: .5rem; margin: 0; padding: 0; list-style: none }
.mine li { margin: 0 }
.my-job { display: flex; align-items: center; gap: .9rem; width: 100%; padding: .85rem 1rem; border: 1px solid var(--border); border-radius: var(--radius); font-size: 1.06em; cursor: pointer }
.my-job :global(input) { flex: none; width: 1.6rem; height: 1.6rem }
.my-job.is-next { border-color: var(--primary); background: var(--selected) }
.my-job.is-done :global(strong) { color: var(--muted-foreground); text-decoration: line-through }
.recheck { grid-template-columns: 1fr auto; align-items: center; gap: .75rem; margin-top: .25rem }
