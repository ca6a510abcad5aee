.hand { display: grid; gap: 8px }
.stones, .tools { display: grid; grid-auto-flow: column; grid-auto-columns: 1fr; gap: 8px }
.tools :global(button) { gap: 4px; padding-inline: 0; font-size: 0.875rem }

.stones button {
  display: grid;
  justify-items: center;
  justify-content: center;
  gap: 0;
  padding: 4px 4px 6px;
  border: 2px solid transparent;
  border-radius: 14px;
  background: var(--inset);
  color: var(--muted-foreground);
  font-size: 0.85rem;
}

.stones button:hover { border-color: var(--hover-edge) }
.stones button[aria-pressed="true"] { border-color: var(--foam); background: #12455e; color: white }
.stones canvas { width: 80px; height: 80px }
