.status-line {
  display: flex;
  flex-wrap: wrap;
  align-items: center;
  justify-content: space-between;
  gap: 0.25rem 1rem;
  min-height: 2rem;
  margin-bottom: 0.4rem;
  outline: none;
}

.summary {
  display: flex;
  align-items: center;
  gap: 0.35rem;
  font-weight: 600;
  color: var(--tone);
}

button.small {
  background: var(--paper);
  box-shadow: 0 0 0 1px var(--input);
}

@media print {
  .status-line { display: none }
}
