label { margin: 0.2rem 0 0; }
input { width: 100%; font: 700 1.25rem var(--font-heading); }
.alert { margin: 0.5rem 0 0; }
