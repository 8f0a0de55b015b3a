@import "stet/look";

@palette { color: #1f6f7c; gray: warm }

:root {
  --sky: linear-gradient(#d8e9f1, #f6f3ea);
}

@media screen and (prefers-color-scheme: dark) {
  :root {
    --sky: linear-gradient(#15232b, #263130);
  }
}

.workspace {
  display: grid;
  height: 100dvh;
}
