canvas { width: min(14rem, 28vh); margin-inline: auto; background: var(--cream) }
#notice { min-height: 1lh; color: var(--leaf) }
.warning { margin: 0; padding-block: 0.4rem }

/* These share a row, so that the dialog's buttons stay in view. */
.choices {
  display: grid;
  grid-template-columns: minmax(0, 1fr);
  grid-auto-flow: column;
  grid-auto-columns: 7.5rem;
  gap: 0.6rem;
}
