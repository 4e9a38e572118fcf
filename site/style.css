@import "stet/look";
@import "./small_windows.css";
@import "./weather.css";

@palette { color: #f2bd45; gray: cool }

:root {
  --font-heading: "Iowan Old Style", "Palatino Linotype", Palatino, Georgia, serif;
  --wheat: #f2bd45;
  --panel: #172532;
  --well: #0d1720;
  --faint: #a3b5c4;
  --good: #7fd9a8;
  --bad: #ff9582;
}

html, body { background: #0f1b26 }
h2 { font-family: var(--font-heading) }
main { --secondary: light-dark(#ebe0c6, #2a3d4f); --popover: var(--panel) }

.panel { padding: 0.7rem 1rem; border-radius: 0.75rem; background: var(--panel) }

.panel h2 {
  display: flex;
  justify-content: space-between;
  align-items: baseline;
  margin: 0 0 0.45rem;
  font-size: 1.25rem;
}

.panel h2 small { color: var(--faint); font: 0.8rem var(--font-sans); letter-spacing: 0 }
