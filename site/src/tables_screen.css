.table-cards {
  display: grid;
  grid-template-columns: repeat(auto-fill, minmax(min(17rem, 100%), 1fr));
  gap: 1rem;
  padding: 0;
  list-style: none;
}

.table-cards > li { margin: 0; --gap: .5rem }
.table-cards h2 { overflow-wrap: anywhere }
.mine { border-color: var(--primary) }
.output strong { font: 700 1.8rem/1 var(--font-heading) }

/* The name's link covers the card, under its button. */
.table-cards > li, .table-cards button { position: relative }
.table-cards > li:hover { border-color: var(--primary) }
.table-cards h2 a { color: inherit; text-decoration: none }
.table-cards h2 a::after { content: ""; position: absolute; inset: 0 }
