@import "stet/look";

@palette { color: #1f6f7c; gray: warm }

:root {
  --sky: linear-gradient(#d8e9f1, #f6f3ea);
  --font-heading: Charter, "Iowan Old Style", "Bitstream Charter", Georgia, serif;
}

:root,
.light {
  --met: #1e7a45;
  --broken: #c0271d;
}

@media screen and (prefers-color-scheme: dark) {
  :root {
    --sky: linear-gradient(#15232b, #263130);
    --met: #6fd39a;
    --broken: #ff9186;
  }
}

[data-status="met"] { --tone: var(--met); }
[data-status="broken"] { --tone: var(--broken); }
[data-status="unchecked"] { --tone: var(--muted-foreground); }

/* The frame: a bar, and then the editor, the model and the review side by side. */

.bar {
  display: flex;
  gap: 0.25rem;
  align-items: center;
  padding: 0.5rem 1rem;
  border-bottom: 1px solid var(--border);
}

.bar h1 {
  display: flex;
  flex: 1;
  gap: 0.5rem;
  align-items: center;
  margin: 0;
  font-size: 1.2rem;
}

.bar h1 svg {
  color: var(--primary-text);
}

@media (max-width: 640px) {
  .bar {
    flex-wrap: wrap;
    padding-inline: 0.5rem;
  }

  /* The title is still there for a screen reader. */
  .bar h1 span {
    position: absolute;
    width: 1px;
    height: 1px;
    overflow: hidden;
    clip-path: inset(50%);
  }
}

@media screen and (min-width: 1000px) {
  .app {
    display: grid;
    grid-template-rows: auto minmax(0, 1fr);
    height: 100dvh;
  }

  .workspace {
    display: grid;
    grid-template: minmax(0, 1fr) / clamp(19.5rem, 24vw, 22rem) minmax(0, 1fr) clamp(18rem, 23vw, 22rem);
  }

  .findings {
    position: relative;
    overflow-y: auto;
  }
}

/* On a narrow screen the model stays in view, and the rest scrolls under it. */
@media screen and (max-width: 999px) {
  :root:has(.stage) {
    scroll-padding-top: 47dvh;
  }

  .workspace {
    display: flex;
    flex-direction: column;
  }

  .workspace > .stage {
    position: sticky;
    top: 0;
    z-index: 1;
    order: -1;
    height: 46dvh;
  }
}

@page {
  margin: 0.5in;
}

@media print {
  .bar {
    display: none;
  }
}

/* What the editors share. */

.group {
  display: grid;
  gap: 0.65rem;
  padding: 1rem;
  border-bottom: 1px solid var(--border);
}

.group h2,
.group p {
  margin: 0;
}

.group h2 {
  font-size: 1.05rem;
}

.group label {
  gap: 0.25rem;
  font-size: 0.8125rem;
}

.hint {
  color: var(--muted-foreground);
  font-size: 0.8125rem;
}

.pair,
.trio {
  display: grid;
  grid-template-columns: repeat(2, minmax(0, 1fr));
  gap: 0.65rem;
}

.trio {
  grid-template-columns: repeat(3, minmax(0, 1fr));
}

.group textarea {
  min-height: 2.25rem;
}
