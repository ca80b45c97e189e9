@import "stet/look";
@import "./layout.css";

@palette { color: #f4a24c }

/* It's always three in the morning in this house, so the page has no light theme. */
.dark {
  --radius: 12px;
  --font-sans: ui-rounded, "SF Pro Rounded", "Nunito", "Segoe UI", system-ui, sans-serif;
  --font-heading: "Iowan Old Style", "Palatino Linotype", Palatino, Georgia, "Liberation Serif", serif;
  --font-log: ui-monospace, "SF Mono", Menlo, Consolas, "DejaVu Sans Mono", monospace;

  --background: #1b1733;
  --foreground: #f6efe2;
  --card: #272247;
  --popover: #272247;
  --muted: #322c58;
  --secondary: #352e5e;
  --accent: #3a3365;
  --muted-foreground: #b9b2d6;
  --border: #433b73;

  --dusk: #3c3768;
  --wood: #ecc894;
  --sheet: #3f9fa6;
  --paper: #fbf3e0;
  --pen: #352a45;
  --fur: #f4a24c;
  --stripe: #cf6f26;
  --cream: #fff1d9;
  --alarm: #e0243f;
}

body {
  min-height: 100dvh;
  background: radial-gradient(70rem 45rem at 32% 42%, #2d2657, transparent) var(--background);
}

/* Each log has a color, which its dock, its ghost and its trail share. */
.log-0 { --ink: #1f6fd6 }
.log-1 { --ink: #b8308f }
.log-2 { --ink: #0f7f5a }
.log-3 { --ink: #7446d8 }
.log-4 { --ink: #80450a }

/* High contrast leaves a pressed button its own colors, and so its ring would be too faint. */
@media (forced-colors: active) {
  :focus-visible { outline-color: Highlight }
}
