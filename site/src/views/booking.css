section { outline: none }
.tags { align-items: center; gap: 0.3rem 0.5rem; margin: 0 }

form { display: flex; flex-flow: row wrap; gap: 0.5rem; width: 100% }
label { flex: 1 1 7rem }
label:first-child { flex-basis: 8.5rem }
.alert, .actions { flex-basis: 100% }
