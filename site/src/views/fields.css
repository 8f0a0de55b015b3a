.field,
.choice {
  display: grid;
  gap: 0.25rem;
  align-content: start;
  min-width: 0;
}

.choice {
  font-size: 0.8125rem;
  font-weight: 500;
}

input {
  min-width: 0;
  font-variant-numeric: tabular-nums;
}

.input > span {
  white-space: nowrap;
}

.refusal {
  color: var(--broken);
}

.slider {
  display: grid;
}

.slider label {
  display: flex;
  flex-direction: row;
  align-items: center;
  justify-content: space-between;
}

.slider .input {
  flex: none;
  width: 6.5rem;
}

.slider > input {
  width: 100%;
  min-height: 1.5rem;
  margin: 0;
}

.segmented {
  display: flex;
}

.segmented > button {
  flex: 1;
  min-width: 0;
  height: auto;
  padding-inline: 0.25rem;
}
