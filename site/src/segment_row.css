.segment { display: grid; flex: 1; grid-template-columns: 2.75rem minmax(0, 1fr) 17rem auto; align-items: center; column-gap: .75rem; min-width: 0; padding-block: .15rem }
time { font-weight: 600; text-align: start }
.what { display: grid; gap: .2rem; overflow-wrap: anywhere }
.what strong { font-weight: 550 }
.row { --gap: .5rem }
.reset { display: grid; gap: .35rem }

@media (width < 40rem) {
  .segment { grid-template-columns: 2.75rem minmax(0, 1fr) auto }
  .reset { grid-area: 2 / 2 / auto / -1 }
  .reset:has(:global(div)) { margin-block: .4rem .2rem }
}
