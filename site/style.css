@import "stet/look";

/* Red is kept for what doesn't fit, so the brand is the blue of the hour before sunrise. */
@palette { color: #3d4db7 }

.doorway { display: grid; align-content: center; gap: 1.5rem; max-width: 26rem; min-height: 85dvh; margin-inline: auto; padding: 1rem }
.doorway > hgroup { display: grid; justify-items: center; gap: .5rem; text-align: center }
.doorway > hgroup svg { width: 3rem; height: 3rem }
.sunrise { color: light-dark(#d9730d, #f5a94e) }

.sign-in { width: 100%; max-width: 24rem; margin-inline: auto }
.signed-out { visibility: hidden }
.sign-in-again { width: 26rem; border: 0; background: none; box-shadow: none }
.sign-in-again[open] { display: grid; gap: 1rem }
.sign-in-again > .row { order: -1 }
.sign-in-again::backdrop { background: var(--background) }
fieldset[name=code] { display: contents }
.readable { max-width: 36rem }

/* An area has one color on every screen. None of them is red. */
.area-0 { --area: light-dark(#667085, #98a2b3) }
.area-1 { --area: light-dark(#3b5bcc, #8da4f5) }
.area-2 { --area: light-dark(#0c7a63, #52c9ab) }
.area-3 { --area: light-dark(#8144c2, #c39bf0) }
.area-4 { --area: light-dark(#8a6a00, #dcbc4a) }
.area-5 { --area: light-dark(#0b7499, #5fc0e3) }
.area-6 { --area: light-dark(#557a12, #a3cc5a) }

.field-pair { display: grid; grid-template-columns: 1fr 1fr; gap: 1rem }

/* The panel beside the running order, and the notices in it. */
.panel { max-height: calc(100dvh - 6rem) }
.panel.preview { border-color: var(--primary); box-shadow: 0 0 0 3px var(--selected) }
.panel .stats > div { padding-top: 0; border: 0 }
.notices { display: grid; gap: .5rem; margin: 0; padding: 0; overflow-y: auto; list-style: none }
.notices:not(:has(li)) { display: none }
.notice { display: grid; gap: .2rem; margin: 0; padding: .65rem .8rem; border-radius: var(--radius); overflow-wrap: anywhere }
.notice p { margin: 0 }
.notice strong, .notice svg { color: var(--notice) }
.notice[data-tone=danger] { --notice: var(--destructive); background: var(--destructive-soft) }
.notice[data-tone=warning] { --notice: var(--warning); background: var(--warning-soft) }
.notice[data-tone=success] { --notice: var(--success); background: var(--success-soft) }
.lost-job { display: flex; gap: .35rem; font-size: .92em }
.lost-job svg { flex: none; margin-top: .15em }

@media (width < 62rem) {
  .panel { --gap: .5rem }
  .panel.preview { max-height: 42dvh; padding: .75rem }
}
