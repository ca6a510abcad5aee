.guide { display: grid; gap: 8px; margin-block: 0; padding: 14px 0 0; border-top: 1px solid var(--divider) }
.guide li { display: flex; align-items: center; gap: 12px; margin: 0; color: var(--muted-foreground) }
.guide b { color: var(--foreground) }
.guide canvas { flex: none; width: 46px; height: 46px }

h2 { outline: none }
h3 { margin-bottom: 4px; color: var(--foam); font-size: 1rem }
.rules { display: grid; gap: 4px; padding-left: 1.2em }
