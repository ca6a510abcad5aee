.ending { display: grid; gap: 10px; padding: 16px; border: 2px solid var(--foam); border-radius: 14px; background: var(--inset) }
h2 { font-size: 1.6rem; outline: none }
p, figure { margin: 0 }
figure svg { display: block; width: 100%; fill: var(--foam) }
figcaption { margin-top: 4px; color: var(--muted-foreground); font-size: 0.8rem }
.stars { color: #f6bb3c; font-size: 1.6rem; line-height: 1; vertical-align: -0.1em }
.buttons { display: grid; grid-template-columns: 1fr 1fr; gap: 8px; white-space: nowrap }
