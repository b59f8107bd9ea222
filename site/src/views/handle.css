.handle {
  position: absolute;
  translate: -50% -50%;
  min-width: 24px;
  min-height: 24px;
  padding: 0;
  border-radius: 12px;
  cursor: grab;
  touch-action: none;
  transition: none;
}

.handle:hover { box-shadow: 0 0 0 2px rgb(11 122 117 / 0.4) }
.handle[aria-pressed="true"] { box-shadow: 0 0 0 2px var(--panel), 0 0 0 4px var(--lure) }

.figure { z-index: 1 }

.handle.pin {
  z-index: 2;
  border-radius: 50%;
  background: #3f6330;
  color: white;
  font-weight: 700;
  text-align: center;
}
