.panel.conflicts {
  background: light-dark(#fcebe4, #33201b);
  border-color: light-dark(#e9b9a6, #63382c);
}

.suspect { height: auto; white-space: normal; }
