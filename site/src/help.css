.guide { display: grid; gap: 8px; margin-block: 0; padding: 14px 0 0; border-top: 1px solid #ffffff14 }
.guide li { display: flex; align-items: center; gap: 12px; margin: 0; color: var(--muted-foreground) }
.guide b { color: var(--foreground) }
.guide canvas { flex: none; width: 46px; height: 46px }

h2 { outline: none }
h3 { margin-bottom: 4px; color: var(--foam); font-size: 1rem }
.rules { display: grid; gap: 4px; padding-left: 1.2em }

@media (max-height: 940px) {
  .guide { gap: 6px; padding-top: 10px; font-size: 0.85rem; line-height: 1.3 }
  .guide canvas { width: 40px; height: 40px }
}
