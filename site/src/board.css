.board { display: grid; gap: 14px; padding: 16px 18px; border: 1px solid var(--edge); border-radius: 14px; background: var(--panel) }

.totals { display: grid; grid-template-columns: repeat(4, 1fr); gap: 10px; margin: 0 }
.totals div { padding-top: 5px; border-top: 5px solid var(--cause) }
.totals dt { color: var(--faint); font-size: 0.8rem; white-space: nowrap }
.totals dd { margin: 0; color: var(--cause); font: italic 800 1.25rem / 1.2 var(--racing) }
