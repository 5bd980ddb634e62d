.meter { position: relative; display: flex; gap: 1px; height: 6px; border-radius: 3px; background: var(--border) }
.meter span { border-radius: 3px; background: color-mix(in srgb, var(--primary) 70%, var(--card)) }
.meter .over { background: var(--destructive) }
.meter .done { background: var(--success) }
.meter i { position: absolute; inset-block: -3px; width: 2px; background: var(--foreground) }
