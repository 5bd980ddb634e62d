.area-tag { background: color-mix(in srgb, var(--area) 12%, transparent); color: var(--area) }
