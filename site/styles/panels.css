.data-dialog { --code-min-height: 12rem; --code-max-height: 12rem; width: 38rem; }
.findings { min-height: 2.8rem; overflow-wrap: anywhere; }
