.fill {
  --bar: color-mix(in srgb, var(--chart-1) 35%, transparent);
  display: block;
  width: 100%;
  min-width: 5rem;
  padding: 0.2rem 0.5rem;
  border-radius: 4px;
  background: linear-gradient(var(--bar), var(--bar)) no-repeat var(--secondary);
  font-variant-numeric: tabular-nums;
  text-align: center;
}

button.fill:hover { outline: 2px solid var(--ring) }
.vacant { background: none; color: var(--muted-foreground) }
.full { --bar: var(--primary); color: var(--primary-foreground) }
.over { --bar: var(--destructive-fill); color: var(--destructive-foreground) }

.closed {
  --bar: transparent;
  background: var(--secondary);
  box-shadow: inset 0 0 0 2px var(--waymark);
  color: var(--foreground);
  font-weight: 550;
  white-space: nowrap;
}
