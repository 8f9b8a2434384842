.current-terms { display: grid; gap: 0.25rem }
.current-terms .sentence { font-weight: 600 }
.currency { color: var(--muted-foreground); font-weight: 400 }

figure { margin: 0 }

/* The label stays in view with any part of a long quotation, under the top bar or a dialog's edge. */
figcaption { position: sticky; top: var(--top-bar-height); padding-block: 0.25rem; background: var(--card); color: var(--foreground); font-size: 0.875rem }
:global(dialog) figcaption { top: -1.5rem } /* This undoes the padding that the look gives a dialog. */

/* The clipping keeps a stack of accents from being drawn over the terms. */
blockquote {
  margin: 0;
  padding: 0.5rem 0.75rem;
  overflow: clip;
  border-inline-start: 3px solid var(--muted-foreground);
  background: var(--muted);
  color: var(--foreground);
  font-style: italic;
}
