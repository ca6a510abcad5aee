.notices { position: absolute; inset: 14px 12px auto; display: grid; justify-items: center; gap: 2px; pointer-events: none }

.notices p {
  margin: 0;
  padding: 8px 18px;
  border: 1px solid #9fe4f255;
  border-radius: 20px;
  background: #0d1822e6;
  font-size: 1.05rem;
  text-align: center;
  text-wrap: balance;
}
.notices .alarm { border-color: #ff9d94; background: #4a1620ee }
.notices .unread { border-color: #f6bb3c; background: #3d2c08ee }

@media (max-width: 50em), (max-height: 600px) {
  .notices { top: 4px }
  .notices p { padding: 4px 12px; font-size: 0.85rem }

  /* Along with the alarm, it still ends above the middles of the top sites. */
  .notices:has(.unread) p { padding-block: 2px; line-height: 1.2 }
}

/* Even three lines of this end above the middles of the top sites. */
@media (max-height: 450px) {
  .notices p { padding-block: 2px; font-size: 0.8rem; line-height: 1.2 }
}
