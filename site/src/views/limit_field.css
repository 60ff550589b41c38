.limit { display: flex; align-items: baseline; gap: 0.5rem; margin-left: auto }
input { width: 4.5rem }
small { flex-basis: 100%; text-align: right }
