.shores { display: grid; gap: 8px }

.shores button {
  display: flex;
  align-items: center;
  gap: 14px;
  padding: 6px 12px;
  border: 2px solid transparent;
  border-radius: 14px;
  background: var(--inset);
}

.shores button:hover { border-color: var(--foam) }
.shores span { display: grid; gap: 2px }
canvas { flex: none; width: 92px; height: 92px }
.best { color: var(--foam) }
