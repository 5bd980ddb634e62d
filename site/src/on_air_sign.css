.on-air { display: flex; align-items: center; gap: .75rem; margin: 0 }
.on-air b { flex: none; padding: .3rem .7rem; border-radius: 4px; background: #d32222; box-shadow: 0 0 .75rem #ff3b3b80; color: #fff; font-size: .8rem; letter-spacing: .1em; text-transform: uppercase }
.has-ended b { background: #667085; box-shadow: none }
.on-air span { min-width: 0; overflow-wrap: anywhere }
.drift { flex: none; font-size: 1rem }
