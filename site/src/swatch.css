.trim-name { display: inline-flex; align-items: center; gap: .6rem; font-weight: 600; min-width: 0; overflow-wrap: anywhere }
.trim-link { display: inline-flex; color: inherit; text-decoration: none; vertical-align: middle }
.trim-link:hover { color: var(--primary-text) }

.swatch {
  display: inline-grid;
  flex: none;
  place-items: center;
  width: 1.9em;
  height: 1.9em;
  border-radius: 50%;
  color: var(--ink, white);
  background: radial-gradient(circle at 30% 25%, #fff6, transparent 55%), var(--dye);
  box-shadow: inset 0 0 0 1px #8885;
}

.swatch :global(svg) { width: 1.05em; height: 1.05em }

[data-color=gold] { --dye: #e9b421; --ink: #4a3400 }
[data-color=silver] { --dye: #c2c7d0; --ink: #30343c }
[data-color=white] { --dye: #fbfaf6; --ink: #55505a }
[data-color=pink] { --dye: #e0338c }
[data-color=red] { --dye: #cf2230 }
[data-color=orange] { --dye: #e5650f }
[data-color=green] { --dye: #128a48 }
[data-color=turquoise] { --dye: #0a96a3 }
[data-color=blue] { --dye: #2456d6 }
[data-color=purple] { --dye: #7b36c9 }
[data-color=black] { --dye: #1e1b22 }
