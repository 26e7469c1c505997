.data-dialog { --code-min-height: 12rem; --code-max-height: 12rem; width: 38rem; }
.findings { min-height: 2.8rem; overflow-wrap: anywhere; }

.folds { display: grid; grid-template-columns: repeat(5, 1fr); gap: 0.3rem; }
.folds button { padding-inline: 0; }
.folds [aria-pressed="true"] { background: var(--withheld); color: var(--card); }
