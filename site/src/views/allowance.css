.allowance {
  width: 22rem;
  padding: 0.5rem 1rem 0.625rem;
  border: 1px solid color-mix(in srgb, var(--late) 45%, transparent);
  border-radius: var(--radius);
  background: color-mix(in srgb, var(--late) 7%, var(--card));
}

label { margin: 0; color: var(--late); font-weight: 600 }
.amount { display: flex; align-items: center; gap: 0.625rem; margin-top: 0.25rem }
.amount span { color: var(--muted-foreground); font-size: 0.8125rem }
input { flex: none; width: 4.75rem; font-size: 1.125rem; font-weight: 650; text-align: center }
