.left-out { margin-bottom: 1.25rem }
h2 { font-size: 1.125rem }
h2, p { margin: 0 }

ul { display: flex; flex-wrap: wrap; gap: 0.5rem; margin: 0.625rem 0 0; padding: 0 }

li {
  display: flex;
  align-items: center;
  gap: 0.5rem;
  margin: 0;
  padding: 0.25rem 0.875rem;
  font-size: 0.8125rem;
}

.name { font-weight: 600; overflow-wrap: anywhere }
button { flex: none; margin-inline-end: -0.5rem }
