.reading { width: 46rem; }
.close { margin-inline-start: auto; }
