@import "stet/look";
@import "./layouts.css";

@palette { color: #ffc857; gray: cool }

/* The game is always played at night, so that the threads glow. */
.dark {
  --night: #11142b;
  --faint: #a6abcf;
  --ivory: #f7efdd;
  --gold: #ffd470;
  --alarm: #ff9088;
  --background: var(--night);
  --popover: #1b2044;
  --card: #1b2044;
  --secondary: #30366a;
  --accent: #3a4180;
  --muted: #262b55;
  --muted-foreground: #b4b9da;
  --font-size: 16px;
  --font-heading: "Iowan Old Style", "Palatino Linotype", Palatino, "Liberation Serif", serif;
  --radius: 0.7rem;
}

h2, h3 { font-family: var(--font-heading) }
dialog h2 { outline: none; font-size: 1.6rem }
dialog.roomy { width: min(54rem, 100vw - 1.5rem); max-width: none }

.seat-first { --seat: #ffc857 }
.seat-second { --seat: #55e0d2 }

/* A die and its marks are colored by what it would do. */
.winds { --face: var(--ivory) }
.closes { --face: var(--gold) }
.snaps { --face: var(--alarm) }

@media (prefers-reduced-motion: reduce) {
  *, ::before { animation: none !important; transition: none !important }
}
