@import "stet/look";

@palette { color: #1f8fb0; gray: cool }

:root {
  --font-heading: "Iowan Old Style", "Palatino Linotype", Palatino, Georgia, serif;
  --night: #0d1822;
  --inset: #142635;
  --foam: #9fe4f2;
  --ahead: #cdb8ff;
  --ahead-inset: #33266b;
}

/* Widths are in em and rem, so that the layout follows the browser's font size. */
body, main { background: var(--night) }
main { display: grid; grid-template: 100dvh / minmax(0, 1fr) min(23.75rem, 47.5vw) }
h1 { margin: 0; font-size: 1.75rem; font-weight: 500 }
h1 em { color: var(--foam) }
h2 { margin: 0; font: 500 1.2rem/1.3 var(--font-heading) }
h2 small { color: var(--muted-foreground); font: 0.85rem var(--font-sans); letter-spacing: 0 }

.panel {
  /* Without this, its text for screen readers would make the whole page scroll. */
  position: relative;
  display: flex;
  flex-direction: column;
  gap: 16px;
  padding: 18px 22px 0;
  overflow-y: auto;
  border-left: 1px solid #ffffff14;
}

.panel > header { display: grid; gap: 10px }

/* Only large text makes one of these narrower than 16.5rem, where it has fewer things to a row. */
.panel > :is(header, section) { container-type: inline-size }

.panel > footer {
  position: sticky;
  bottom: 0;
  display: flex;
  flex-wrap: wrap;
  align-items: center;
  justify-content: space-between;
  margin-top: auto;
  padding-block: 8px;
  background: var(--night);
}

.panel > footer > * { align-content: center; gap: 5px; padding-inline: 4px; font-size: 0.875rem; white-space: nowrap }

/* This keeps the focus clear of the footer. */
.panel > section button { scroll-margin-bottom: 4rem }

dialog { background: var(--night) }
dialog h2 { margin-bottom: 14px; font-size: 1.5rem }

/* A laptop needs a smaller heading, to leave room for the field guide. */
@media (max-width: 50em), (max-height: 940px) {
  h1 { font-size: 1.3rem }
  hgroup { display: flex; flex-flow: row wrap; gap: 0 6px; align-items: baseline; justify-content: space-between }
  .panel { gap: 10px; padding-top: 10px }
  .panel > header { gap: 4px }
  .panel > footer { padding-block: 4px }
}

/* A small window needs a smaller one still, to leave room for the hand and the eight tides. */
@media (max-width: 50em), (max-height: 600px) {
  h1 { font-size: 1.1rem }
  #shore { font-size: 0.8rem; line-height: 1.2 }
  .panel { gap: 4px; padding: 4px 10px 0 }
  .panel > header { gap: 2px }
  .panel > footer { padding-block: 0; box-shadow: 0 -1px #ffffff14 }
  .panel > footer > * { min-height: 36px }
  .panel > footer svg { display: none }
  .panel > section button { scroll-margin-bottom: 2.25rem }
}

/* Large text may wrap the footer here, and then it would hide too much. */
@media (width < 40em) {
  .panel > footer { position: static }
}

/* On an upright phone, the pool goes between the score and the rest of the panel. */
@media (max-width: 50em) and (orientation: portrait), (width < 640px) {
  main { display: flex; flex-direction: column; gap: 4px; padding-block: 4px 10px }

  /* It leaves room for the score, the hand and the eight tides, unless that would make it too small. */
  .stage { box-sizing: content-box; height: min(103vw, 90dvh, max(100svh - 292px, 348px)) }
  .panel { display: contents }
  .panel > * { margin-inline: 14px }
  .panel > footer { position: static }
  .panel > header { order: -1 }
}
