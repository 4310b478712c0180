@import "stet/look";

@palette { color: #4f46c8; gray: cool }

:root {
  --canvas: light-dark(#f7f8fc, #12131a);
  --line: light-dark(#b9bfd0, #4a4f63);
  --cause-wash: light-dark(#ecebfc, #23224a);
  --gain: light-dark(#0b7a4b, #5fd6a0);
  --gain-wash: light-dark(#e3f6ec, #12291f);
  --loss: light-dark(#c22f3e, #ff8d96);
  --loss-wash: light-dark(#fdecee, #33191d);
  --mixed: light-dark(#8f5b00, #f0c060);
  --mixed-wash: light-dark(#fdf3dc, #2e2510);
}

.app { display: grid; grid-template: auto minmax(0, 1fr) / 19.5rem minmax(0, 1fr); height: 100dvh; }
.app > main { padding: 0.75rem 1.5rem 2rem; overflow-y: auto; }

.gain { color: var(--gain); }
.loss { color: var(--loss); }

#top { scroll-margin-top: 1rem; }

/* The tabs wrap, so that none is out of sight. Their padding leaves room for the focus ring. */
.sections { flex-wrap: wrap; gap: 0; margin-bottom: 1rem; }
.sections [role="tab"] { padding-inline: 0.625rem; }

.toolbar {
  display: flex;
  flex-wrap: wrap;
  align-items: center;
  justify-content: space-between;
  gap: 0.5rem 1rem;
  margin-bottom: 0.75rem;
}

.toolbar p { flex: 1 1 14rem; margin: 0; color: var(--muted-foreground); }
.toolbar input { width: 18rem; max-width: 100%; }

dialog, .toasts { overflow-wrap: anywhere; }
dialog.details { width: 38rem; max-width: 100vw; }
.details .close { position: absolute; top: 1rem; right: 1rem; }
.details hgroup { margin: 0; padding-inline-end: 2.5rem; }
.details h2 { font-size: 1.35rem; outline: none; }
.details section { display: grid; gap: 0.75rem; margin-top: 1.5rem; }
.details section > p { margin: 0; }

.details h3 {
  margin: 0;
  color: var(--muted-foreground);
  font-size: 0.75rem;
  letter-spacing: 0.05em;
  text-transform: uppercase;
}

/* A form stays put at the top, so that its fields don't jump as its preview grows. */
dialog.change-form {
  width: 46rem;
  max-width: calc(100vw - 1rem);
  max-height: 92dvh;
  margin-top: 4dvh;
}

.fields {
  display: grid;
  grid-template-columns: repeat(auto-fit, minmax(12rem, 1fr));
  gap: 0.75rem 1rem;
}

.fields input, .fields select { width: 100%; }
.details .actions { margin-top: 1rem; }
.table-title { margin: 1.75rem 0 0.75rem; font-size: 1.05rem; }

/* On a narrow screen the staged changes go above the rest, and the whole page scrolls. */
@media (max-width: 56rem) {
  .app { display: block; height: auto; }
  .app > main { padding: 0.75rem 1rem 6rem; overflow-y: visible; }
}
