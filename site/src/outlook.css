.outlook { display: grid; gap: 6px }

/* Both rows keep their room, so that aiming doesn't move what's below. */
ol { display: grid; grid-template: 1fr 1fr / repeat(4, 1fr); gap: 6px; margin: 0; padding: 0 }
li { display: grid; margin: 0 }

li button {
  position: relative;
  display: grid;
  justify-content: start;
  gap: 0;
  padding: 3px 8px;
  border: 2px solid transparent;
  border-radius: 10px;
  background: var(--inset);
  white-space: nowrap;
}

li button:hover { border-color: var(--hover-edge) }
li button[aria-pressed="true"] { border-color: var(--ahead); background: var(--ahead-inset) }
b { font-size: 1.25rem; font-weight: 600; line-height: 1.3 }
sup { font-size: 0.85rem; line-height: 0; vertical-align: 0.2em }
p { margin: 0; color: var(--muted-foreground); font-size: 0.9rem }
.gain { color: var(--gain) }
.death { color: var(--foreground); font-weight: 700 }
.loss { color: var(--loss); font-weight: 700 }
