.outcome {
  display: grid;
  grid-template-columns: auto 1fr;
  gap: 0.2rem 0.9rem;
  align-items: baseline;
  margin: 0;
  padding: 0.55rem 0.7rem;
  border-radius: var(--radius);
  background: var(--paper);
}

.outcome dt { margin: 0; font-weight: 400; color: var(--muted-foreground) }
.outcome dd { margin: 0; font-weight: 600; color: var(--foreground) }
.outcome small { font-size: inherit; font-weight: 400 }
