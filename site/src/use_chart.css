figure { display: grid; gap: .4rem; margin: 0 }

.plot {
  position: relative;
  height: clamp(13rem, 30vw, 19rem);
  margin-top: 1.75rem;
  border-bottom: 1px solid var(--muted-foreground);
  background: linear-gradient(to left, var(--border) 1px, transparent 1px) 0 0 / 25% 100%;
  box-shadow: inset 1px 0 var(--border);
}

svg { position: absolute; inset: 0; width: 100%; height: 100%; overflow: visible }
polyline { fill: none; stroke: var(--line); stroke-width: 2; stroke-linejoin: round; vector-effect: non-scaling-stroke }

.supply { --line: var(--foreground); stroke-width: 1 }
.planned { --line: var(--muted-foreground); stroke-width: 1.5; stroke-dasharray: 2 4; border-top-style: dotted }
.real { --line: var(--primary-text); stroke-width: 3 }
.heading { --line: var(--good); stroke-dasharray: 7 5; border-top-style: dashed }
.short .heading { --line: var(--bad) }
.rationed { --line: light-dark(#c48a00, var(--gold)) }

.plot > span { position: absolute; font-size: .85rem; font-weight: 600; white-space: nowrap }
.supply-label { left: .4rem; translate: 0 -125% }
.run-out { color: var(--bad); translate: -85% -135% }
.run-out.early { translate: .6rem 25% }
.dot { width: .8rem; height: .8rem; border: 2px solid var(--card); border-radius: 50%; background: var(--primary-text); translate: -50% -50% }
.dot.last { background: var(--bad) }

.axis { display: flex; justify-content: space-between; font-size: .85rem }
figcaption { display: flex; flex-wrap: wrap; gap: .25rem 1.25rem; margin-top: .5rem; font-size: .85rem }
figcaption i { display: inline-block; width: 1.4rem; margin-inline-end: .4rem; border-top-width: 3px; border-top-color: var(--line); vertical-align: middle }
i.real, i.rationed { border-top-style: solid }
