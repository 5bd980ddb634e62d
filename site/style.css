@import "stet/look";

/* Red is kept for what doesn't fit, so the brand is the blue of the hour before sunrise. */
@palette { color: #3d4db7 }

.doorway { display: grid; align-content: center; min-height: 90dvh }
.doorway > hgroup { display: grid; justify-items: center; gap: .5rem; text-align: center }
.doorway > hgroup svg { width: 3rem; height: 3rem }
.sunrise { color: light-dark(#d9730d, #f5a94e) }

.sign-in { width: 100%; max-width: 24rem; margin-inline: auto }
.signed-out { visibility: hidden }
.sign-in-again { width: 26rem; border: 0; background: none; box-shadow: none }
.sign-in-again[open] { display: grid; gap: 1rem }
.sign-in-again > .row { order: -1 }
.sign-in-again::backdrop { background: var(--background) }
fieldset[name=code] { display: contents }
.readable { max-width: 36rem }
