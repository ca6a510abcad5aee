.rivals { display: grid; grid-template-columns: 92px 1fr; align-items: center; gap: 16px }
svg { width: 100%; stroke-width: 2.5; stroke-linecap: round; stroke-linejoin: round }
ul { display: grid; gap: 8px; margin: 0; padding: 0 }
li { display: grid; grid-template-columns: 1fr auto; gap: 2px; margin: 0 }
small { color: var(--muted-foreground) }
.cover { font-weight: 600 }
.bar { grid-column: 1 / -1; overflow: hidden; border-radius: 3px; background: var(--inset) }
.bar span { display: block; height: 5px; background: currentColor }

@media (prefers-reduced-motion: no-preference) {
  .bar span { transition: width 0.9s }
}
