.title { flex: 1 1 auto }
.forecast { --column-width: 20rem; margin-block: 1.5rem 2rem }
.advice strong { white-space: nowrap }
