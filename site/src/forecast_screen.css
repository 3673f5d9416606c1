.banner { display: flex; flex-wrap: wrap; gap: 1.5rem 3rem; align-items: end; padding: clamp(1.25rem, 3.5vw, 2.5rem) }
.banner hgroup { display: grid; flex: 2 1 22rem; gap: .5rem; overflow-wrap: anywhere }
.banner h1 { font-size: clamp(1.7rem, 4vw, 2.6rem); line-height: 1.1 }
.banner p { margin: 0; color: inherit }
.banner .eyebrow { color: var(--gold); font-size: .85rem; font-weight: 600; letter-spacing: .08em; text-transform: uppercase }

.progress { display: grid; flex: 1 1 15rem; gap: .5rem }
.progress strong { font: 700 2.6rem/1 var(--font-heading) }
.progress progress { width: 100%; height: .6rem; background: #ffffff38 }
.progress progress::-webkit-progress-bar { height: 100%; background: none }
.progress progress::-webkit-progress-value { height: 100%; background: var(--gold) }
.progress progress::-moz-progress-bar { background: var(--gold) }

.runways { display: grid; gap: .6rem; padding: 0; list-style: none }
