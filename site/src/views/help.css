h2 { font-size: 1.3rem; font-weight: 500; outline: none; }
dl { display: grid; grid-template-columns: 4.5rem 1fr; gap: 0.4rem 0.75rem; margin: 0; }
dt { color: var(--tone); font-weight: 600; }
dt, dd { margin: 0; }
.help { width: min(46rem, 100vw - 2rem); }
