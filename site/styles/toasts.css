/* A toast goes over the picture, where it covers no button. These are all of its places, and
   layouts.css picks one by setting --toast-place. */
.toasts {
  --top-of-sky: 1rem 11rem auto auto;
  --lower-in-sky: 8.5rem 11rem auto auto;
  --under-heading: 7.5rem auto auto 0.9rem;
  --foot-of-window: auto auto 0.5rem 0.9rem;
  --toasts-inset: var(--toast-place, var(--top-of-sky));
}

/* A warning stays until it's read, so it makes way for a dialog. */
dialog .toast[data-kind=warning] { display: none }
