.bench { display: grid; grid-template-columns: minmax(0, 1fr); gap: 2rem; align-items: start }

@media (width >= 64rem) { .bench.mine { grid-template-columns: minmax(0, 4fr) minmax(0, 5fr) } }

.latest-heading { margin-top: 1rem }
