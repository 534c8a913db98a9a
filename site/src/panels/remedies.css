.remedies { display: grid; gap: 0.35rem; padding: 0.6rem 0.7rem 0.7rem; border-radius: 0.6rem; background: var(--card) }
button { color: var(--amber); border: 1px solid #f5b94266; background: none }
button:hover { background: #f5b94222 }
