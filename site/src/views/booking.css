section {
  display: grid;
  gap: 0.6rem;
  padding: 0.8rem;
  border: 1px solid var(--border);
  border-radius: var(--radius);
  outline: none;
}

.tags { align-items: center; gap: 0.3rem 0.5rem; margin: 0 }

form { display: flex; flex-flow: row wrap; gap: 0.5rem }
label { flex: 1 1 7rem }
label:first-child { flex-basis: 8.5rem }
.alert, .actions { flex-basis: 100% }

@media (max-width: 479px) {
  label:first-child { flex-basis: 100% }
}
