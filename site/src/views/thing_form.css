.name {
  flex: 1;
  min-width: 0;
  font-weight: 600;
}

.stack-height { padding-bottom: 8px; }
