.hand { display: grid; gap: 8px }
.stones, .tools { display: grid; grid-auto-flow: column; grid-auto-columns: 1fr; gap: 8px }
.tools :global(button) { gap: 4px; padding-inline: 0; font-size: 0.875rem }

.stones button {
  display: grid;
  justify-items: center;
  justify-content: center;
  gap: 0;
  padding: 4px 4px 6px;
  border: 2px solid transparent;
  border-radius: 14px;
  background: var(--inset);
  color: var(--muted-foreground);
  font-size: 0.85rem;
}

.stones button:hover { border-color: #ffffff30 }
.stones button[aria-pressed="true"] { border-color: var(--foam); background: #12455e; color: white }
.stones canvas { width: 80px; height: 80px }

@media (max-height: 780px) {
  .stones canvas { width: 60px; height: 60px }
}

@media (max-width: 50em), (max-height: 600px) {
  .hand, .stones, .tools { gap: 4px }
  .stones button { display: flex; align-items: center; padding: 0 2px 0 0; border-radius: 10px; font-size: 0.75rem }
  .stones canvas { width: 48px; height: 48px; margin-inline: -4px }
  .tools :global(button) { min-height: 40px }
}

@container (width < 16.5rem) {
  .stones button { display: grid; padding: 0 }
  .tools { grid-auto-flow: row; grid-template-columns: 1fr 1fr }
}
