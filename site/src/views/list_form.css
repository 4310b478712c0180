.field { --code-min-height: 8rem; --code-max-height: 13rem; min-width: 0; }
p { margin: 0; }

.faults {
  padding: 0.75rem 1rem;
  border: 1px solid color-mix(in srgb, var(--loss) 40%, transparent);
  border-radius: 10px;
  background: var(--loss-wash);
}

.faults p, b { font-weight: 600; }
ul { max-height: 11rem; margin: 0.4rem 0 0; padding: 0; overflow-y: auto; list-style: none; }
li { margin: 0.15rem 0; }
