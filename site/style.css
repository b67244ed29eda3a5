@import "stet/look";
@import "./styles/stage.css";
@import "./styles/report.css";
@import "./styles/exhibits.css";
@import "./styles/cards.css";
@import "./styles/journey.css";
@import "./styles/calls.css";
@import "./styles/dialogs.css";
@import "./styles/small.css";

@palette { color: #a8352a; gray: warm }

/* A larger font needs a larger window for the same layout, so each size in a media query is written
   as max(568px, 35.5rem) is. Frame.text_scale does the same for the room round a chart. */
:root {
  --paper: #fbf3e0;
  --ink: #2b1e33;
  --faded-ink: #6b5a5e;
  --red-ink: #a8352a;
  --gold: #f2b544;
  --night: #1b1840;
  --serif: "Iowan Old Style", "Palatino Linotype", Palatino, Georgia, "Liberation Serif", serif;
  --typewriter: "American Typewriter", "Courier Prime", "Courier New", "Liberation Mono", monospace;
  --font-sans: var(--serif);
  --font-heading: var(--serif);
  --radius: 3px;
  --column: clamp(20rem, 33vw, 32rem);
  --stage-height: 56svh;
  --lift: -2px 3px 0 rgb(30 14 40 / 0.16), -5px 10px 22px rgb(20 10 30 / 0.3);
}

/* Stet's dialogs and tables are cut from the same paper as the captions. */
main.light {
  --background: var(--paper);
  --card: var(--paper);
  --popover: var(--paper);
  --muted: #f3e2bb;
  --secondary: #f0deb4;
  --border: #e2cba0;
  background: none;
}

body {
  margin: 0;
  background: var(--night);
}
