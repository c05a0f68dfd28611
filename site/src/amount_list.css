ul,
p {
  margin: 0.5rem 0 0;
  padding: 0;
  list-style: none;
}

li {
  margin: 0;
}

.amounts {
  margin-inline: -0.5rem;
}

.amounts li {
  display: flex;
  flex-wrap: wrap;
  align-items: center;
  gap: 0 0.6rem;
  min-height: 2.25rem;
  padding: 0 0.5rem;
  border-radius: var(--radius);
  outline: none;
}

.amounts li::before {
  content: "";
  flex: none;
  width: 0.5rem;
  height: 0.5rem;
  border-radius: 50%;
  background: var(--tone);
}

.amounts li.current {
  background: color-mix(in srgb, var(--tone) 10%, transparent);
}

.value {
  flex: 1;
  align-self: stretch;
  min-height: 2.25rem;
  font-weight: 600;
  font-variant-numeric: tabular-nums;
  text-align: start;
}

.verdict {
  display: flex;
  flex: none;
  align-items: center;
  gap: 0.25rem;
  color: var(--tone);
}

.check {
  display: flex;
  flex-basis: 100%;
  flex-wrap: wrap;
  align-items: center;
  gap: 0 0.3rem;
  padding-bottom: 0.4rem;
  color: var(--tone);
}

.amounts .check {
  padding-inline-start: 1.1rem;
}

.line {
  font-weight: 600;
  text-align: start;
}

.asides {
  display: flex;
  flex-wrap: wrap;
  gap: 0.3rem;
}

.asides button {
  padding: 0.1rem 0.45rem;
  border: 1px dotted var(--muted-foreground);
  border-radius: 5px;
  font-size: 0.8rem;
}
