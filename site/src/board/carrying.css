.load { filter: drop-shadow(0 8px 5px #0006); }
