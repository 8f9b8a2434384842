form { max-width: none; gap: 0; container-type: inline-size }

/* A refusal comes after the total's bar, so it only has to clear a phone's nav bar. */
form :global(.form-error) { max-width: none; margin-top: 0.75rem; scroll-margin-bottom: calc(var(--nav-bar-height) + 1.5rem) }

.carried { min-height: 3.25rem }
.carried p { max-width: none }
