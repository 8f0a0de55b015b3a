.editor {
  display: flex;
  flex-direction: column;
}

.welcome {
  margin: 0;
  padding: 0.5rem 1rem;
  background: color-mix(in srgb, var(--primary) 9%, transparent);
  font-size: 0.8125rem;
}

.welcome button {
  height: auto;
  font-size: inherit;
  text-align: start;
  white-space: normal;
}

.editor > :global([role="tablist"]) {
  flex: none;
  justify-content: space-around;
  margin: 0;
  padding-inline: 0.5rem;
}

.editor > :global([role="tabpanel"]) {
  position: relative;
  flex: 1;
  margin: 0;
  padding: 0;
  overflow-y: auto;
}
