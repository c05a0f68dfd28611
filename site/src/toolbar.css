header {
  position: sticky;
  top: 0;
  z-index: 2;
  display: grid;
  grid-template-columns: 1fr auto 1fr;
  align-items: center;
  gap: 0.4rem 1rem;
  padding: 0.55rem max(var(--gutter), (100% - var(--page-width)) / 2 + var(--gutter));
  background: var(--paper);
  border-bottom: 1px solid var(--border);
}

h1 {
  display: flex;
  align-items: center;
  gap: 0.6rem;
  margin: 0;
  font: 700 1.3rem var(--font-letter);
  white-space: nowrap;
}

.seal {
  display: grid;
  place-items: center;
  width: 2.1rem;
  height: 2.1rem;
  border-radius: 50%;
  color: var(--paper);
  background: linear-gradient(135deg, var(--indian) 50%, var(--international) 50%);
  font: 700 1.1rem var(--font-sans);
}

.style-switch {
  display: flex;
  align-items: center;
  justify-content: center;
  gap: 0.7rem;
  cursor: pointer;
}

.style-switch input {
  margin: 0;
  background-color: var(--indian);
}

.style-switch input:checked {
  background-color: var(--international);
}

.style-name {
  display: grid;
  width: 8.25rem;
  padding: 0.3rem 0;
  border-radius: var(--radius);
  line-height: 1.25;
  text-align: center;
  color: var(--muted-foreground);
  transition: background-color 0.2s, color 0.2s;
}

.style-name small {
  color: inherit;
}

.style-name.chosen {
  color: var(--style);
  background: color-mix(in srgb, var(--style) 11%, transparent);
}

.actions {
  display: flex;
  justify-content: end;
  gap: 0.25rem;
}

@media (max-width: 50rem) {
  header {
    grid-template-columns: 1fr auto;
    column-gap: 0;
  }

  h1 {
    gap: 0.4rem;
    font-size: 1.05rem;
  }

  .style-switch { grid-area: 2 / 1 / 3 / 3 }
}

@media print {
  header { display: none }
}
