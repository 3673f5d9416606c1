@import "stet/look";

@palette { color: #b3166f; gray: warm }

:root {
  --radius: .7rem;
  --font-heading: "Iowan Old Style", "Palatino Linotype", Palatino, Georgia, serif;
  --gold: #f6c945;
  --good: light-dark(#12917a, #35c2a5);
  --bad: light-dark(#d62f3c, #ff6b74);
}

.brand { font-family: var(--font-heading); white-space: nowrap }
.account { flex-wrap: nowrap; --gap: .25rem }
.account a { text-decoration: none }

/* On a tablet, the bar has room for the links or for the name. */
@media (48rem < width < 62rem) { .brand span { display: none } }

.drift { display: inline; font-family: var(--font-sans); font-weight: 600; white-space: nowrap }

.in-batches, .on-tables, .goes-by, .lower-amount { display: block; font-size: .78rem }
.in-batches, .lower-amount { font-family: var(--font-sans); letter-spacing: normal }
.lower-amount { min-width: 6rem; font-weight: 400; line-height: 1.3; white-space: normal }

@media print { .screen-only, .account { display: none } }

/* Overlapping rows of sequins, on the workroom's colors. */
.sequined {
  color: white;
  background:
    radial-gradient(circle, transparent 0 1.5px, #ffffff10 2px 10px, transparent 11px) 0 0 / 26px 26px,
    radial-gradient(circle, transparent 0 1.5px, #ffffff09 2px 10px, transparent 11px) 13px 13px / 26px 26px,
    linear-gradient(115deg, #38104f, #8c1263 60%, #b3255a);
  border-radius: calc(var(--radius) * 1.6);
}

/* Forms */
.field-row { display: grid; grid-template-columns: repeat(auto-fit, minmax(7rem, 1fr)); gap: 1rem; align-items: start }
/* A field with its button beside it. */
.one-line { display: grid; grid-template-columns: minmax(0, 1fr) auto; gap: .75rem; align-items: end }
.one-line button { align-self: end }
.short-form { max-width: 30rem }
.short-form fieldset { display: block; margin: 0; padding: 0; border: 0 }

/* Signing in */
.welcome {
  display: grid;
  grid-template-columns: repeat(auto-fit, minmax(min(20rem, 100%), 1fr));
  gap: 2rem;
  align-items: center;
  align-content: center;
  max-width: 62rem;
  min-height: 100dvh;
  margin-inline: auto;
  padding: 1rem;
}
.welcome-banner { display: grid; gap: 1rem; padding: clamp(1.5rem, 7vw, 5rem) clamp(1.5rem, 4vw, 3rem) }
.welcome-banner svg { width: 3rem; height: 3rem; color: var(--gold) }
.welcome-banner h1 { font-size: clamp(2rem, 5vw, 3.25rem); line-height: 1.05 }
.welcome-banner p { font-size: 1.1rem }
.welcome .muted { text-align: center }
.sign-in { width: 100%; max-width: 24rem; margin-inline: auto }
.signed-out { visibility: hidden }
.sign-in-again { width: 26rem; border: 0; background: none; box-shadow: none }
.sign-in-again[open] { display: grid; gap: 1rem }
.sign-in-again > .row { order: -1 }
.sign-in-again::backdrop { background: var(--background) }
fieldset[name=code] { display: contents }
