.refusal {
  padding: 0.75rem 1rem;
  border: 1px solid color-mix(in srgb, var(--loss) 40%, transparent);
  border-radius: 10px;
  background: var(--loss-wash);
}

.refusal p { margin: 0; color: var(--loss); font-weight: 600; }

/* The bracket on the left runs from the last stop back up to the first. */
.cycle { position: relative; margin: 0.6rem 0 0; padding: 0 0 0 1.75rem; list-style: none; }

.cycle::before {
  content: "";
  position: absolute;
  inset: 0.8rem auto 0.8rem 0;
  width: 1.1rem;
  border: 2px solid var(--loss);
  border-right: 0;
  border-radius: 10px 0 0 10px;
}

.cycle::after {
  content: "";
  position: absolute;
  top: calc(0.8rem - 4px);
  left: 1rem;
  border: 5px solid transparent;
  border-left: 7px solid var(--loss);
}

.cycle li { margin: 0; line-height: 1.6rem; }
.cycle small { color: var(--muted-foreground); }
