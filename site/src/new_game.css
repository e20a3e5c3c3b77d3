fieldset { display: grid; gap: 0.5rem }
.opponents { grid-template-columns: 1fr 1fr }
.rings { grid-template-columns: 1fr 1fr 1fr }

.choice {
  position: relative;
  display: flex;
  flex-direction: column;
  align-items: start;
  gap: 0.1rem;
  width: auto;
  padding: 0.65rem 0.8rem;
  border: 2px solid transparent;
  border-radius: var(--radius);
  background: #ffffff0d;
}

/* The radio button covers its card unseen, so it keeps its keys and its name. */
.choice input { position: absolute; inset: 0; width: 100%; height: 100%; margin: 0; opacity: 0; cursor: pointer }
.choice small { margin: 0; padding: 0; color: var(--faint) }
.choice:has(:checked) { border-color: var(--gold); color: var(--gold) }
.choice:has(:focus-visible) { outline: 2px solid white; outline-offset: 1px }
