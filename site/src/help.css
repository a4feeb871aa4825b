.help { width: min(36rem, 94vw); border: 1px solid var(--line); background: var(--panel) }

header { display: flex; align-items: center; justify-content: space-between }
h2 { margin: 0; font-weight: 500 }
p { margin: 10px 0; color: #c3cbe0 }
b { color: var(--gold) }
