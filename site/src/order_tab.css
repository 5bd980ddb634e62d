.order { display: grid; grid-template-columns: minmax(0, 1fr) 21rem; align-items: start; gap: 1.5rem }
.order[inert] { opacity: .7 }
aside { position: sticky; top: 4.5rem }

/* On a small screen, a preview stays in sight at the bottom while the list is dragged. */
@media (width < 62rem) {
  .order { display: flex; flex-direction: column; align-items: stretch }
  aside { position: static; order: -1 }
  aside.is-previewing { position: sticky; top: auto; bottom: 4.5rem; z-index: 2; order: 0 }
}
