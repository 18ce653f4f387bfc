@import "stet/look";

@palette { color: #3fd9b0; gray: cool }

:root {
  --font-sans: -apple-system, "Segoe UI", Roboto, Helvetica, Arial, sans-serif;
  --font-heading: "Iowan Old Style", "Palatino Linotype", Palatino, Georgia, "Times New Roman", serif;
  --radius: 10px;
  --plate: #0b0f1b; /* The dark ground behind the wheel's marks. */
}

:root, body { background: #080b14; }

/* A scroll bar that came and went would move the wheel under the pointer. */
:root { overflow-y: scroll; }

.dark {
  --background: #080b14;
  --card: #0f1524;
  --popover: #121a2c;
  --muted: #1b2439;
  --secondary: #1f2940;
  --accent: #1f2940;
  --border: #232d45;
  background: var(--background);
}

.drop-zone { display: block; padding: 0; border: 0; border-radius: 0; }
.drop-zone.dropping { outline: 2px dashed var(--primary); outline-offset: -8px; }

main {
  --stage-height: max(100dvh, var(--least-wheel));
  display: grid;
  grid-template: "stage header" auto "stage notes" 1fr
    / minmax(min(var(--least-wheel), 35rem), 1fr) minmax(0, 25rem);
  gap: 0 2rem;
  max-width: calc(var(--stage-height) + 42rem);
  min-height: 100dvh;
  margin: auto;
  padding: 0 2rem 0 1.25rem;
}

main > header { grid-area: header; padding: 1.25rem 0 0.9rem; }
h1 { margin: 0; font-size: 2.2rem; font-weight: 400; font-style: italic; line-height: 1.25; }
main > header p { margin: 0; }
h2 { font: 400 1.4rem / 1.25 var(--font-heading); }

/* A question can have a species' name in it, which may be one long word. */
dialog h2 { overflow-wrap: anywhere; }

/* If it's taller than the window, it scrolls with the page until its foot shows. */
.stage {
  grid-area: stage;
  position: sticky;
  top: calc(100dvh - var(--stage-height));
  display: grid;
  grid-template-columns: min(100%, var(--stage-height));
  place-content: center;
  height: var(--stage-height);
  margin-bottom: -1px; /* The page scrolls by whole pixels, and so can go a little past its end. */
}

.notes {
  grid-area: notes;
  display: flex;
  flex-direction: column;
  gap: 0.9rem;
  padding-bottom: 1rem;
}

@media (max-width: 62rem) {
  main { display: block; max-width: 44rem; padding: 0 1rem; }
  h1 { font-size: 1.9rem; }
  .stage { position: relative; grid-template-columns: 100%; height: auto; margin-bottom: 1.25rem; }
}

/* The look exempts a pressed button from forced colors, so its tints have to give way here. */
@media (forced-colors: active) {
  [aria-pressed="true"] { background: Highlight !important; }
  [aria-pressed="true"], [aria-pressed="true"] * { color: HighlightText !important; }
}
