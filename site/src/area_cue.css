.cue { grid-column: 1 / -1; font-size: .9em }
