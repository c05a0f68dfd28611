.ruler {
  display: grid;
  gap: 0.3rem;
}

p {
  margin: 0;
}

/* The two readings mirror each other, so that their digits meet in the middle. */
.reading,
.place {
  display: flex;
  flex-direction: column;
}

.reading.style-indian,
.style-indian .place {
  flex-direction: column-reverse;
}

.reading {
  gap: 0.4rem;
  color: var(--style);
}

.places {
  display: flex;
  padding-inline: 0.5rem;
}

.place {
  flex-basis: 0;
  min-width: 0;
}

.digits {
  position: relative;
  display: flex;
  font: 700 1.6rem / 2.4rem var(--font-letter);
  font-variant-numeric: lining-nums tabular-nums;
}

.digits span {
  flex: 1;
  text-align: center;
}

.digits::before {
  content: "";
  position: absolute;
  inset: 0 0.3rem;
  border-radius: 6px;
  background: color-mix(in srgb, var(--style) 12%, transparent);
}

.digits::after {
  content: attr(data-separator);
  position: absolute;
  right: 0;
  translate: 50%;
}

/* A name that's wider than its digits spills to the left, where it has no neighbor. */
.name {
  display: flex;
  justify-content: safe center;
  direction: rtl;
  padding-block: 0.1rem;
  font-size: 0.75rem;
  font-weight: 600;
  white-space: nowrap;
}

.crowded .digits { font-size: 1.05rem }
.crowded .digits::before { inset-inline: 0.15rem }
.crowded .name { font-size: 0.6rem }

.words {
  font: 0.95rem / 1.3 var(--font-letter);
}
