@import "stet/look";
@import "./weather.css";

@palette { color: #f2bd45; gray: cool }

:root {
  --font-heading: "Iowan Old Style", "Palatino Linotype", Palatino, Georgia, serif;
  --wheat: #f2bd45;
  --panel: #172532;
  --well: #0d1720;
  --good: #7fd9a8;
  --bad: #ff9582;
}

body { background: #0f1b26 }
