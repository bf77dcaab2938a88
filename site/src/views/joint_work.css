.take-off { justify-self: start; max-width: 100%; height: auto; color: var(--destructive); white-space: normal; }
