.slip-line {
  display: grid;
  grid-template-columns: auto minmax(0, 1fr) 7rem;
  gap: .25rem .75rem;
  align-items: center;
  padding-block: .55rem;
  border-top: 1px solid var(--border);
}

.slip-line .hint { display: flex; flex-wrap: wrap; gap: 0 .75rem }
.slip-line input { text-align: end }
.slip-line :global(.field-error) { grid-column: 1 / -1; text-align: end }
