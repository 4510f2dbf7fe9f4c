.finish {
  display: flex;
  flex-flow: row wrap;
  align-items: end;
  gap: 0.5rem;
  padding: 0.8rem;
  border-radius: var(--radius);
  background: var(--paper);
}

.finish label { flex: 1 1 8.5rem }
.finish label:first-child, .finish small, .finish .alert { flex-basis: 100% }
.finish small { margin: 0 }
.finish button { align-self: end; margin: 0 }
