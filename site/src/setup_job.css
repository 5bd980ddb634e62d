.setup-job { display: flex; align-items: center; gap: .75rem; padding-block: .3rem }
.what { display: grid; flex: 1; min-width: 0; overflow-wrap: anywhere }
.job-status { flex: none }
.job-status.number { font-weight: 600 }
.menu { min-width: 2.25rem }
