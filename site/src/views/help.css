.help { width: 34rem }
ul { display: grid; gap: 0.625rem; padding: 0; list-style: none }
