.crew { display: grid; grid-template-columns: repeat(auto-fill, minmax(min(20rem, 100%), 1fr)); align-items: start; gap: 1rem }
.crew section { display: grid; gap: .5rem; break-inside: avoid }
.crew section > * { margin: 0 }
.hand-over { justify-self: end }

.job-text { display: grid; flex: 1; grid-template-columns: minmax(0, 1fr) auto; align-items: center; gap: .25rem .75rem; overflow-wrap: anywhere }
.job-text strong { font-weight: 550 }
.purpose { grid-column: 1 / -1 }

@media print {
  .print, .hand-over, .crew .only-standby { display: none }
}
