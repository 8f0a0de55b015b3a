@import "stet/look";

@palette { color: #1f6f7c; gray: warm }

:root {
  --sky: linear-gradient(#d8e9f1, #f6f3ea);
  --met: #1e7a45;
  --broken: #c0271d;
}

@media screen and (prefers-color-scheme: dark) {
  :root {
    --sky: linear-gradient(#15232b, #263130);
    --met: #6fd39a;
    --broken: #ff9186;
  }
}

[data-status="met"] { --tone: var(--met); }
[data-status="broken"] { --tone: var(--broken); }
[data-status="unchecked"] { --tone: var(--muted-foreground); }

.workspace {
  display: grid;
  grid-template-columns: minmax(0, 1fr) 21rem;
  height: 100dvh;
}
