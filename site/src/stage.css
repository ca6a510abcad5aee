/* The padding is room for large text, so that what's laid over the pool stays clear of its sites. */
.stage { --room: max(0px, 3 * (1rem - 16px)); position: relative; min-width: 0; min-height: 0; padding-block: var(--room) }

#pool {
  display: block;
  width: 100%;
  height: 100%;
  outline-offset: -3px;
  touch-action: manipulation;
  -webkit-tap-highlight-color: transparent;
}

#pool.aiming { cursor: pointer }
#shown-tide { bottom: 6px; left: 6px }
.confirm { position: absolute; right: 6px; bottom: 6px }

.ahead::before { content: ""; position: absolute; inset: calc(var(--room) + 3px) 3px; box-shadow: inset 0 0 14px 2px var(--ahead); pointer-events: none }

.ahead #shown-tide {
  position: absolute;
  max-width: calc(100% - 6rem - 16px); /* This leaves room for Lay stone. */
  margin: 0;
  padding: 8px 18px;
  border: 1px solid var(--ahead);
  border-radius: 20px;
  background: var(--ahead-inset);
  font-size: 1.05rem;
  font-weight: 600;
  pointer-events: none;
}
