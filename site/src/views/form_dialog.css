.form-dialog { width: 40rem; max-width: calc(100vw - 1.5rem) }
.form-dialog :global(form) { max-width: none }
