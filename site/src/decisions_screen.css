.result { display: inline-grid; justify-items: start; gap: 0.15rem }
