.title { flex: 1 1 auto }
.forecast { margin-block: 1.5rem 2rem }
.advice strong { white-space: nowrap }
