.note {
  margin: 0;
  padding: 0.5rem 0.75rem;
  font-size: 0.8125rem;
  overflow-wrap: anywhere;
}
