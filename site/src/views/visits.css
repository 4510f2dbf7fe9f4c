.visits { height: 100%; overflow-y: auto; padding: 1.25rem max(1rem, 50vw - 26rem) 2rem }
.visits > header { display: flex; flex-wrap: wrap; align-items: center; gap: 0.5rem }
.visits > header input { width: auto }
h2 { flex: 1; margin: 0; font: 700 1.4rem var(--font-heading) }

.visit, .notice {
  margin: 0.75rem 0 0;
  padding: 0.9rem 1rem;
  border: 1px solid var(--border);
  border-radius: calc(var(--radius) + 2px);
  background: var(--sheet);
}

.visit { --row-background: var(--sheet); overflow-wrap: anywhere }
.visit header p { margin: 0 }
.visit .when { font-size: 1.15rem; font-weight: 700 }
.visit :global(.failure) { margin: 0.75rem 0 0 }
h3 { margin: 0.2rem 0 0; font: 700 1.25rem / 1.2 var(--font-heading) }
h4.eyebrow { margin-top: 0.9rem; break-after: avoid }
li { break-inside: avoid }
.printed { display: none }

@media print {
  .visits { height: auto; overflow: visible; padding: 0 }
  .visits > header { display: none }
  .printed { display: block; margin-top: 0.75rem }
  .visit { padding: 0 1rem; border: 0; background: none }
  .visit + .visit { break-before: page }
}
