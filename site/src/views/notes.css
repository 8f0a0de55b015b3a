.note {
  margin: 0;
  overflow-wrap: anywhere;
}

.alert {
  padding: 0.5rem 0.75rem;
  font-size: 0.8125rem;
}

.small-print {
  color: var(--muted-foreground);
  font-size: 0.75rem;
  line-height: 1.2;
}
