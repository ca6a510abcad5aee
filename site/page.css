/* The page's frame, headings and dialogs, in a window with room to spare. */
body, main { background: var(--night) }

/* The panel is 23.75rem wide, which is 47.5% of 50em. In a narrower window it keeps that share. */
main { display: grid; grid-template: 100dvh / minmax(0, 1fr) min(23.75rem, 47.5vw) }

h1 { margin: 0; font-size: 1.75rem; font-weight: 500 }
h1 em { color: var(--foam) }
h2 { margin: 0; font: 500 1.2rem/1.3 var(--font-heading) }
h2 small { color: var(--muted-foreground); font: 0.85rem var(--font-sans); letter-spacing: 0 }

.panel {
  /* Without this, its text for screen readers would make the whole page scroll. */
  position: relative;
  display: flex;
  flex-direction: column;
  gap: 16px;
  padding: 18px 22px 0;
  overflow-y: auto;
  border-left: 1px solid var(--divider);
}

.panel > header { display: grid; gap: 10px }

/* layouts.css asks how wide each of these is. */
.panel > :is(header, section) { container-type: inline-size }

.panel > footer {
  position: sticky;
  bottom: 0;
  display: flex;
  flex-wrap: wrap;
  align-items: center;
  justify-content: space-between;
  margin-top: auto;
  padding-block: 8px;
  background: var(--night);
}

.panel > footer > * { align-content: center; gap: 5px; padding-inline: 4px; font-size: 0.875rem; white-space: nowrap }

/* This keeps the focus clear of the footer. */
.panel > section button { scroll-margin-bottom: 4rem }

dialog { background: var(--night) }
dialog h2 { margin-bottom: 14px; font-size: 1.5rem }
