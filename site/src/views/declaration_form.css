.pair { display: grid; grid-template-columns: repeat(auto-fit, minmax(9rem, 1fr)); gap: 0.75rem; }
.take-off { justify-self: start; max-width: 100%; height: auto; color: var(--destructive); white-space: normal; }
