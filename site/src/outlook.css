.outlook { display: grid; gap: 6px }

/* Both rows keep their room, so that aiming doesn't move what's below. */
ol { display: grid; grid-template: 1fr 1fr / repeat(4, 1fr); gap: 6px; margin: 0; padding: 0 }
li { display: grid; margin: 0 }

li button {
  position: relative;
  display: grid;
  justify-content: start;
  gap: 0;
  padding: 3px 8px;
  border: 2px solid transparent;
  border-radius: 10px;
  background: var(--inset);
  white-space: nowrap;
}

li button:hover { border-color: #ffffff30 }
li button[aria-pressed="true"] { border-color: var(--ahead); background: var(--ahead-inset) }
b { font-size: 1.25rem; font-weight: 600; line-height: 1.3 }
sup { font-size: 0.85rem; line-height: 0; vertical-align: 0.2em }
p { margin: 0; color: var(--muted-foreground); font-size: 0.9rem }
.gain { color: #8ff0b0 }
.death { color: var(--foreground); font-weight: 700 }
.loss { color: #ff9d94; font-weight: 700 }

@media (max-width: 50em), (max-height: 940px) {
  .outlook, ol { gap: 4px }
  li button { padding: 1px 6px; line-height: 1.2 }
}

@media (max-width: 50em), (max-height: 600px) {
  .outlook, ol { gap: 3px }
  h2 { font-size: 1rem; line-height: 1.1 }
  li button { min-height: 0; padding: 0 4px; border-radius: 8px }
  li small, sup { font-size: 0.75rem }
  b { font-size: 1rem; line-height: 1.1 }
  p { font-size: 0.8rem; line-height: 1.2 }
}

@container (width < 16.5rem) {
  ol { grid-template: repeat(3, 1fr) / repeat(3, 1fr) }
}
