.calls-and-access {
  display: grid;
  grid-template-columns: minmax(0, 1fr) 46rem;
  align-items: start;
  gap: 1.5rem 2rem;
  height: 100%;
  overflow-y: auto;
  padding: 1.25rem max(1.25rem, 50vw - 42rem) 2rem;
}

section { display: grid; grid-template-columns: minmax(0, 1fr); gap: 0.6rem; outline: none }
section > header { display: flex; align-items: center; justify-content: space-between; min-height: 2.25rem }
h2 { margin: 0; font: 700 1.4rem var(--font-heading) }

.call, .notice, #access > :global(div) {
  margin: 0;
  border: 1px solid var(--border);
  border-radius: calc(var(--radius) + 2px);
  background: var(--sheet);
}

#access > :global(div) { --row-background: var(--sheet) }
.call { padding: 0.65rem 0.9rem 0.25rem; break-inside: avoid }
.call header { display: flex; align-items: center; gap: 0.65rem }
.call h3 { flex: 1; min-width: 0; margin: 0; font-size: 1rem; overflow-wrap: anywhere }
.call a { display: flex; align-items: center; gap: 0.35rem }
.call .tile { --tint: var(--primary-text); height: 1.8rem; font-size: 0.9rem; font-weight: 700 }
.call button { min-width: 5.6rem }
.call .asking { flex-wrap: wrap; gap: 0.35rem 0.6rem }
.asking .actions { margin-inline-start: auto; gap: 0.35rem }
.asking button { min-width: 0 }
.tries { display: block }
.held { align-items: center; gap: 0.3rem 0.5rem; margin: 0.25rem 0 }

@media (max-width: 1199px) {
  .calls-and-access { grid-template-columns: minmax(0, 1fr); padding: 1rem }
}

@media print {
  .calls-and-access { display: block; height: auto; overflow: visible; padding: 0 }
  section { margin-top: 1rem }
  button { display: none }
}
