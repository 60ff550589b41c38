.limit { position: relative; display: flex; align-items: baseline; gap: 0.5rem; margin-left: auto }
input { width: 4.5rem }

/* A refusal may appear in the middle of a click, so it has a line kept for it, and moves nothing. */
.limit { padding-bottom: 1.25rem }
small { position: absolute; right: 0; bottom: 0; white-space: nowrap }
