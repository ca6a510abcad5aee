.ending { display: grid; gap: 10px; padding: 16px; border: 2px solid var(--foam); border-radius: 14px; background: var(--inset) }
h2 { font-size: 1.6rem; outline: none }
p, figure { margin: 0 }
figure svg { display: block; width: 100%; fill: var(--foam) }
figcaption { margin-top: 4px; color: var(--muted-foreground); font-size: 0.8rem }
.stars { color: #f6bb3c; font-size: 1.6rem; line-height: 1; vertical-align: -0.1em }
.buttons { display: grid; grid-template-columns: 1fr 1fr; gap: 8px; white-space: nowrap }

@media (max-height: 940px) {
  .ending { gap: 6px; padding: 10px 12px; font-size: 0.875rem }
}

/* The chart comes last here, since it may have to be scrolled to. */
@media (max-height: 600px) {
  .ending { gap: 4px; padding: 6px 8px }
  h2 { font-size: 1.2rem }
  p { line-height: 1.25 }
  figure { order: 1 }
  figure svg { max-height: 40px }
  figcaption { margin-top: 0 }
  .buttons { gap: 4px }
  .buttons :global(button) { min-height: 40px; padding-inline: 4px }
}

/* This width leaves out the ending's own padding. */
@container (width < 14.5rem) {
  .buttons { grid-template-columns: 1fr }
}
