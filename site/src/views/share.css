canvas { width: min(14rem, 28vh); margin-inline: auto; background: var(--cream) }
#notice { min-height: 1lh; color: var(--leaf) }

/* The warnings take their room from the preview, so that the buttons stay in view. */
.warning { margin: 0; padding-block: 0.4rem }
form:has(.warning) canvas { width: min(14rem, 16vh) }
