.trials { display: grid; grid-template-columns: repeat(auto-fill, minmax(7.5rem, 1fr)); gap: 0.5rem; min-height: 3.75rem }
.trials button { display: grid; padding: 0.6rem; border: 1px solid var(--border); border-radius: var(--radius); text-align: center }
.trials [aria-pressed="true"] { border-color: var(--primary); background: var(--selected) }
