.highlights { margin: 0 0 0.6rem; }
