.tile { font-size: 0.8rem; font-weight: 700 }

.finish {
  display: flex;
  flex-flow: row wrap;
  align-items: end;
  gap: 0.5rem;
  padding: 0.8rem;
  border-radius: var(--radius);
  background: var(--paper);
}

.finish label { flex: 1 1 10rem }
.finish button { align-self: end; margin: 0 }
