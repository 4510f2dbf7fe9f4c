.kinds { display: grid; grid-template-columns: auto 1fr; align-items: baseline; gap: 0.45rem 0.8rem }
.kinds dt, .kinds dd { margin: 0 }
