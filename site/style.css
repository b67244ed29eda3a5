@import "stet/look";
@import "./styles/stage.css";

@palette { color: #a8352a; gray: warm }

:root {
  --paper: #fbf3e0;
  --ink: #2b1e33;
  --faded-ink: #6b5a5e;
  --red-ink: #a8352a;
  --gold: #f2b544;
  --night: #1b1840;
  --serif: "Iowan Old Style", "Palatino Linotype", Palatino, Georgia, "Liberation Serif", serif;
  --typewriter: "American Typewriter", "Courier Prime", "Courier New", "Liberation Mono", monospace;
  --font-sans: var(--serif);
  --font-heading: var(--serif);
  --radius: 3px;
}

body {
  margin: 0;
  background: var(--night);
}
