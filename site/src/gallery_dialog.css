ol {
  display: grid;
  grid-template-columns: repeat(auto-fill, minmax(min(11rem, 40%), 1fr));
  gap: 1.5rem 1.25rem;
  margin-block: 1.25rem;
  padding: 0;
  list-style: none;
}

li { display: grid; align-content: start; justify-items: center; gap: 0.3rem; margin: 0; text-align: center }
h3 { margin: 0; color: var(--gold); font-size: 1.1rem }
small { font-size: 0.78rem }
