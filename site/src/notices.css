.notices { position: absolute; inset: 14px 12px auto; display: grid; justify-items: center; gap: 2px; pointer-events: none }

.notices p {
  margin: 0;
  padding: 8px 18px;
  border: 1px solid #9fe4f255;
  border-radius: 20px;
  background: #0d1822e6;
  font-size: 1.05rem;
  text-align: center;
  text-wrap: balance;
}
.notices .alarm { border-color: var(--loss); background: #4a1620ee }
.notices .unread { border-color: #f6bb3c; background: #3d2c08ee }
