.scoreboard { display: grid; grid-template-columns: repeat(3, 1fr); gap: 8px; margin: 0 }
dt { color: var(--muted-foreground); font-size: 0.8rem }
dd { margin: 0; font: 2rem/1.1 var(--font-heading); font-variant-numeric: lining-nums }
small { color: var(--muted-foreground); font-size: 1rem }
