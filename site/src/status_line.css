.status-line {
  display: flex;
  flex-wrap: wrap;
  align-items: center;
  justify-content: space-between;
  gap: 0.25rem 1rem;
  min-height: 2rem;
  margin-bottom: 0.4rem;
  outline: none;
}

.summary {
  display: flex;
  align-items: center;
  gap: 0.35rem;
  font-weight: 600;
  color: var(--tone);
}

@media print {
  .status-line { display: none }
}
