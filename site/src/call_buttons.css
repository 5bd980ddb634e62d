/* It's pressed in a hurry, with an eye on the cameras. Back keeps its place, well clear of it. */
.call-buttons { display: grid; grid-template-columns: minmax(0, 28rem) 6rem; align-items: center; gap: 1rem }
.call-buttons > :not(.call) { grid-column: 2 }
.call { height: auto; min-height: 4rem; font-size: 1.35rem; white-space: normal; overflow-wrap: anywhere }

@media print {
  .call-buttons { display: none }
}
