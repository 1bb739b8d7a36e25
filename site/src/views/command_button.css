/* The view that draws one gives it its size. */
button { min-width: 0; padding: 0; }
button[aria-disabled="true"] { opacity: 0.4; cursor: default; }
