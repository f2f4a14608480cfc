@import "stet/look";

@palette { color: #c93d1e; gray: warm }

:root {
  --radius: 10px;
  --font-heading: ui-rounded, "Nunito", "Trebuchet MS", system-ui, sans-serif;

  --plywood: light-dark(#f3e2c0, #33291f);
  --hole: light-dark(#b99a68, #100c08);
  --floor: light-dark(#77604a, #5b4936);
  --paper: light-dark(#fffdf8, #1c1814);
  --ink: light-dark(#26211c, #f5efe6);
  --works: light-dark(#14803c, #5ad687);
  --safe: light-dark(#0a5427, #a6f2c1);
  --trouble: light-dark(#9a1258, #ff8fc2);
}

.lane-0 { --lane: light-dark(#d9481f, #ff8355) }
.lane-1 { --lane: light-dark(#1467c8, #69b1ff) }
.lane-2 { --lane: light-dark(#7b3fc4, #c49bff) }

h2 { margin: 0; font-size: 1.1rem }
.card { padding: 1rem; --gap: 0.7rem }

/* The zoom buttons would cover the corner where tracks finish, so they go beside the race's clock. */
.wall .zoomable { overflow: visible }
.wall .zoomable-buttons { inset: calc(100% + 0.75rem) 0 auto auto }

/* In their usual corner, the notices would cover the race times. */
.toasts { --toasts-inset: auto auto 1rem 1rem }

@media print {
  :root .screen-only, .wall .zoomable-buttons { display: none !important }
  .wall .zoomable-picture { translate: none !important; scale: none !important; transition: none !important }
}
