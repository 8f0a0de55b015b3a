.sheet {
  display: grid;
  grid-template-columns: minmax(0, 1fr);
  gap: 1.1rem;
  background: #fff;
  --row-background: #fff;
  color: var(--foreground);
  font-size: 0.8125rem;
  print-color-adjust: exact;
}

h2,
h3,
p,
dl,
dd {
  margin: 0;
}

header h2 {
  margin-bottom: 0.6rem;
  font-family: var(--font-heading);
  font-size: 1.6rem;
}

h3 {
  padding-bottom: 0.2rem;
  border-bottom: 1.5px solid currentColor;
  font-size: 0.875rem;
  break-after: avoid;
}

dt {
  color: var(--muted-foreground);
  font-weight: 400;
}

dd {
  overflow-wrap: anywhere;
}

/* A blank entry leaves a line to write on. */
header dl,
footer dl {
  display: grid;
  grid-template-columns: 1.3fr 2fr max-content;
  gap: 1rem;
}

header dl div,
footer dl div {
  display: grid;
  grid-template-rows: auto 1fr;
}

header dd,
footer dd {
  min-height: 1.6em;
  border-bottom: 1px solid #999;
  font-size: 0.9375rem;
}

footer {
  display: grid;
  gap: 0.75rem;
  break-inside: avoid;
}

footer p {
  max-width: none;
  color: var(--muted-foreground);
  font-size: 0.75rem;
}

footer dl {
  grid-template-columns: 1fr 1fr;
}

.summary,
.measurements {
  display: grid;
  grid-template-columns: repeat(auto-fit, minmax(min(18rem, 100%), 1fr));
  gap: 1rem 1.5rem;
  align-items: start;
}

.summary .stack {
  --gap: 0.5rem;
}

.measurements section {
  break-inside: avoid;
}

.measurements dl {
  display: block;
}

.measurements dl div {
  display: flex;
  gap: 1rem;
  justify-content: space-between;
  padding-block: 0.15rem;
  border-bottom: 1px solid var(--border);
}

.measurements dt {
  flex: none;
}

.measurements dd {
  text-align: end;
}

.checklist :global(:is(td, th)) {
  height: auto;
  padding: 0.3rem 0.5rem;
  font-size: 0.8125rem;
  white-space: normal;
}

/* A web address in the wording would otherwise push the results off the paper. */
.checklist :global(td[data-label="Requirement"]) {
  overflow-wrap: anywhere;
}

.checklist :global(tr) {
  break-inside: avoid;
}

@media screen {
  .desk {
    display: grid;
    grid-template-columns: minmax(0, 54rem);
    grid-auto-rows: max-content;
    gap: 1rem;
    justify-content: center;
    padding: clamp(0.5rem, 2vw, 1.5rem);
    overflow-y: auto;
    position: relative;
    background: var(--muted);
  }

  .applicant {
    display: grid;
    grid-template-columns: 1fr 1.5fr;
    gap: 1rem;
  }

  .sheet {
    padding: clamp(1rem, 4vw, 3rem);
    box-shadow: 0 1px 12px rgb(0 0 0 / 0.14);
  }
}

@media print {
  .applicant {
    display: none;
  }
}
