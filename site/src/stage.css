.stage { position: relative; min-width: 0; min-height: 0 }

#pool {
  display: block;
  width: 100%;
  height: 100%;
  outline-offset: -3px;
  touch-action: manipulation;
  -webkit-tap-highlight-color: transparent;
}

#pool.aiming { cursor: pointer }
.confirm { position: absolute; right: 6px; bottom: 6px }
