/* The warning stays in sight if the pools have to be scrolled. The shadow hides them above it. */
.heading { position: sticky; top: 0; background: var(--night); box-shadow: 0 -12px 0 16px var(--night) }
.warning { margin: 0; outline: none }

.shores { display: grid; gap: 8px }

.shores button {
  display: flex;
  flex-wrap: wrap;
  align-items: center;
  gap: 0 14px;
  padding: 6px 12px;
  border: 2px solid transparent;
  border-radius: 14px;
  background: var(--inset);

  /* This keeps the focus below the heading: about 90px with a warning of two lines, its shadow's
     16px, and the dialog's padding of 24px. */
  scroll-margin-top: 8.125rem;
}

.shores button:hover { border-color: var(--foam) }
.shores span { display: grid; flex: 1 1 6rem; gap: 2px }
canvas { flex: none; width: 92px; height: 92px }
.best { color: var(--foam) }
