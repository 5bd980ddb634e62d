.new-segment { display: grid; max-width: none; gap: .75rem; padding: 1rem; border: 1px dashed var(--border); border-radius: var(--radius) }
.new-segment .field-pair { grid-template-columns: 5rem 1fr; gap: .75rem }

@media (width >= 40rem) {
  .new-segment { grid-template-columns: 1fr 15rem auto; align-items: start }
  .new-segment button { margin-top: 1.6rem }
}

@media print {
  .new-segment { display: none }
}
