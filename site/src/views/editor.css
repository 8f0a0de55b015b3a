.editor {
  display: grid;
  grid-template: auto minmax(0, 1fr) / minmax(0, 1fr);
}

.editor > :global([role="tablist"]) {
  justify-content: space-around;
  margin: 0;
  padding-inline: 0.5rem;
}

.editor > :global([role="tabpanel"]) {
  position: relative;
  margin: 0;
  padding: 0;
  overflow-y: auto;
}
