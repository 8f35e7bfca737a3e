.carried {
  position: fixed;
  z-index: 10;
  display: flex;
  align-items: center;
  gap: 10px;
  padding: 8px 12px;
  border-radius: 8px;
  background: #14201df0;
  box-shadow: 0 6px 18px #0005;
  color: #fff;
  white-space: nowrap;
  translate: -50% calc(-100% - 18px);
  pointer-events: none;
}

.carried div { display: grid; }
.carried span { font-size: 0.85rem; }
.problem { color: #ffab9a; }
