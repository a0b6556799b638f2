.mark {
  display: block;
  width: var(--mark-width, 1.4rem);
  height: var(--mark-height, 0.7rem);
  border: 1px solid #8d8377;
  border-radius: var(--mark-radius, 2px);
  print-color-adjust: exact;
}

.free { background: var(--free) }
.kept { background: var(--kept); border-color: #a87a1f }
.booked { background: var(--booked); border-color: #35597a }
.buried { background: var(--buried); border-color: #6f5b49 }
.closing { background: var(--closing) }
.closed { background: var(--closed) }

.legend { display: flex; flex-wrap: wrap; gap: 0.25rem 1.25rem; padding: 0; color: var(--muted-foreground); font-size: 0.875rem }
.legend li { display: flex; align-items: center; gap: 0.4rem; margin: 0 }
