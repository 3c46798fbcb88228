ul { margin: 0; padding: 0; list-style: none }
small { display: block; color: var(--muted-foreground); font-size: 0.75rem; line-height: 1.25 }
select { width: 6.5rem }

.appeal {
  display: flex;
  align-items: center;
  gap: 0.5rem;
  min-height: 4.1rem;
  margin: 0;
  padding-block: 0.35rem;
  border-top: 1px solid var(--border);
}

.appeal > div { flex: 1 }
.picture { display: grid; flex: none; place-items: center; width: 2rem; height: 2rem; border-radius: 50%; background: var(--secondary) }
.booked .picture { background: var(--gifts); color: var(--card) }
.strength { color: var(--primary-text) }

@media (width < 28rem) {
  .picture { display: none }
}
