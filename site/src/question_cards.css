.questions {
  display: grid;
  gap: 1rem;
  outline: none;
}

.questions:not(:has(.question)),
.choices:not(:has(.choice)) {
  position: absolute;
}

.question {
  display: grid;
  gap: 0.65rem;
  border-color: color-mix(in srgb, var(--tone) 55%, transparent);
  background: color-mix(in srgb, var(--tone) 5%, var(--paper));
}

h2 {
  display: flex;
  align-items: center;
  gap: 0.45rem;
  color: var(--tone);
}

blockquote {
  margin: 0;
  border: 0;
  padding: 0;
  color: inherit;
  font: 1.05rem / 1.4 var(--font-letter);
}

.choices {
  display: grid;
  grid-template-columns: repeat(auto-fit, minmax(9rem, 1fr));
  gap: 0.6rem;
}

.choice {
  display: grid;
  place-content: start;
  gap: 0.15rem;
  padding: 0.6rem 0.75rem;
  border: 1px solid var(--input);
  border-radius: var(--radius);
  background: var(--paper);
  text-align: start;
}

.choice:hover {
  border-color: var(--tone);
  box-shadow: 0 0 0 1px var(--tone);
}

.label {
  font-weight: 600;
  color: var(--tone);
}

strong {
  font-size: 1.15rem;
}

p {
  margin: 0;
  color: var(--muted-foreground);
}
