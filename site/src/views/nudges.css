/* A held finger mustn't scroll, zoom or select. */
button { flex: 1; min-width: 0; padding-inline: 0; touch-action: none; user-select: none }
