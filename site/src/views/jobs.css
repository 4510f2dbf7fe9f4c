.tile { font-size: 0.8rem; font-weight: 700 }
