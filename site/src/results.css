.results { grid-area: middle; display: grid; justify-items: center; gap: 1.1rem; padding-block: 1rem; animation: rise 0.8s ease-out }

h2 { margin: 0; outline: none; color: var(--seat, white); font-size: 2.2rem; line-height: 1.1; text-align: center }
button { padding: 0.7rem 2rem; font-weight: 700 }

@keyframes rise { from { opacity: 0; translate: 0 1.5rem } }
