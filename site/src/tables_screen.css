.table-cards {
  display: grid;
  grid-template-columns: repeat(auto-fill, minmax(min(17rem, 100%), 1fr));
  gap: 1rem;
  padding: 0;
  list-style: none;
}

.table-cards > li { margin: 0; --gap: .5rem }
.table-cards h2 { overflow-wrap: anywhere }
.mine { border-color: var(--primary) }
