.batch { display: grid; grid-template-columns: minmax(0, 1fr) auto; gap: .75rem; align-items: end }

.slip-line {
  display: grid;
  grid-template-columns: minmax(0, 1fr) 7.5rem;
  gap: .25rem .75rem;
  align-items: center;
  padding-block: .55rem;
  border-top: 1px solid var(--border);
}

.slip-line .hint { display: block; margin: -.2rem 0 0 2.5rem }
.slip-line input { text-align: end }
.slip-line :global(.field-error) { grid-column: 1 / -1; text-align: end }
