.stepper { display: flex; align-items: center; gap: 0.3rem; }
button { flex: none; }
input { flex: 1; width: 0; min-width: 0; margin: 0; }
