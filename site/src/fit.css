.meter { position: relative; display: flex; gap: 1px; height: 6px; border-radius: 3px; background: var(--border) }
.meter span { border-radius: 3px; background: var(--chart-1) }
.meter .over { background: var(--destructive) }
.meter .done { background: var(--success) }
.meter i { position: absolute; inset-block: -3px; width: 2px; background: var(--foreground) }
