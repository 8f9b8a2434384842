form { max-width: none; gap: 0; container-type: inline-size }
form :global(.form-error) { max-width: none; margin-top: 0.75rem; scroll-margin-bottom: 5rem }

.carried { min-height: 3.25rem }
.carried p { max-width: none }
