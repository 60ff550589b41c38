header {
  display: flex;
  flex-wrap: wrap;
  align-items: center;
  gap: 0.5rem;
  padding-block: 0.75rem;
  border-bottom: 1px solid var(--rule);
}

h1 {
  display: flex;
  flex: 1 0 auto;
  align-items: center;
  gap: 0.6rem;
  margin: 0;
  font-size: 1rem;
}

h1 img { width: 1.75rem }
select { width: 15.5rem }

.rates {
  position: relative;
  display: flex;
  flex-wrap: wrap;
  align-items: center;
  gap: 0.5rem;
  margin-right: 0.75rem;
}

.rates input { width: 4.5rem }
.rates small { position: absolute; top: 100%; right: 0; padding-top: 1rem }
