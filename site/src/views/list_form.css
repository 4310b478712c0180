/* Its height is fixed, since growing with 5,000 rows would push the rest out of sight. */
textarea {
  field-sizing: fixed;
  width: 100%;
  height: 11rem;
  font-family: ui-monospace, monospace;
  font-size: 0.8125rem;
  white-space: pre;
  overflow-wrap: normal;
}

p { margin: 0; }

.faults {
  padding: 0.75rem 1rem;
  border: 1px solid color-mix(in srgb, var(--loss) 40%, transparent);
  border-radius: 10px;
  background: var(--loss-wash);
}

.faults p, b { font-weight: 600; }
ul { max-height: 14rem; margin: 0.4rem 0 0; padding: 0; overflow-y: auto; list-style: none; }
li { margin: 0.15rem 0; }
