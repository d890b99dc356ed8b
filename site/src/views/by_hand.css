form { max-width: none; margin-top: 0.75rem; }
.fields { display: grid; grid-template-columns: repeat(auto-fill, minmax(10rem, 1fr)); gap: 0.75rem; }
input, select { width: 100%; }
