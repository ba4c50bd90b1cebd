canvas { width: min(14rem, 28vh); margin-inline: auto; background: var(--cream) }
#notice { min-height: 1lh; color: var(--leaf) }
.warning { margin: 0; padding-block: 0.4rem }
