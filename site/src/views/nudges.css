/* A finger may scroll from here, but mustn't zoom or select. */
button { flex: 1; min-width: 0; padding-inline: 0; touch-action: pan-y; user-select: none }
