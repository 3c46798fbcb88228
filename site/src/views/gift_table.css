.ledger { --background: var(--card) }
.ring { margin-inline-start: auto }

.share {
  display: inline-block;
  margin: 0.1rem 0.25rem 0.1rem 0;
  padding: 0.05rem 0.45rem;
  border-radius: 1rem;
  background: color-mix(in srgb, var(--sponsor) 10%, var(--card));
  color: var(--sponsor);
  font-size: 0.75rem;
}
