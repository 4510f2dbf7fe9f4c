.options { display: grid; gap: 0.5rem; min-width: 0; margin: 0; padding: 0; border: 0 }
.options legend { margin-bottom: 0.5rem; padding: 0 }

.option {
  display: grid;
  gap: 0.65rem;
  padding: 0.65rem 0.8rem;
  border: 1px solid var(--border);
  border-radius: calc(var(--radius) + 2px);
}

.option:hover { border-color: var(--input) }
.option.chosen { border-color: var(--primary); box-shadow: 0 0 0 1px var(--primary); padding-bottom: 0.8rem }
.option > label { display: flex; align-items: center; gap: 0.55rem; cursor: pointer }
.option > label input { flex: none }
.option > label strong { flex: 1; line-height: 1.25; text-wrap: balance }

.members { display: grid; gap: 0.3rem }
.members:empty { display: none }
.members label { font-weight: 400 }
