.scoreboard { display: grid; grid-template-columns: repeat(3, 1fr); gap: 8px; margin: 0 }
dt { color: var(--muted-foreground); font-size: 0.8rem }
dd { margin: 0; font: 2rem/1.1 var(--font-heading); font-variant-numeric: lining-nums }
small { color: var(--muted-foreground); font-size: 1rem }

@media (max-width: 50em), (max-height: 600px) {
  dt { font-size: 0.75rem; line-height: 1.1 }
  dd { font-size: 1.4rem }
}

@container (width < 16.5rem) {
  .scoreboard { grid-template-columns: repeat(3, auto); gap: 6px }
  small { font-size: 0.85rem }
}
