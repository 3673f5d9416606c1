.colors { display: flex; flex-flow: row wrap; gap: .45rem }
.colors label { position: relative; display: flex; border-radius: 50%; cursor: pointer }
.colors input { position: absolute; inset: 0; width: 100%; height: 100%; margin: 0; opacity: 0; cursor: pointer }
.colors label:has(:checked) { outline: 2px solid var(--foreground); outline-offset: 2px }
.colors label:has(:focus-visible) { outline: 3px solid var(--ring) }
