.form-figure { display: grid; align-content: start; gap: 0.3rem; }
.form-figure input { width: 100%; min-width: 0; }
