.sheet {
  position: relative;
  background: var(--paper);
  border-radius: 4px;
  box-shadow: 0 0 0 1px var(--border), 0 12px 32px -12px rgb(40 30 10 / 0.25);
}

.sheet:focus-within {
  box-shadow: 0 0 0 1px var(--ring), 0 12px 32px -12px rgb(40 30 10 / 0.25);
}

/* These two have to wrap at the very same places, or the highlights drift from their words. */
.backdrop,
textarea {
  box-sizing: border-box;
  margin: 0;
  border: 0;
  padding: clamp(1.1rem, 3.5vw, 2.75rem) clamp(1.1rem, 4.5vw, 3.5rem);
  font: 1.125rem / 1.875rem var(--font-letter);
  font-kerning: none;
  font-variant-ligatures: none;
  letter-spacing: normal;
  white-space: pre-wrap;
  overflow-wrap: break-word;
  tab-size: 8;
}

.backdrop {
  min-height: min(32rem, 55vw);
  color: transparent;
}

/* A final line break takes up a line in a textarea, and this makes it do so here too. */
.backdrop::after {
  content: "\200b";
}

textarea {
  position: absolute;
  inset: 0;
  width: 100%;
  height: 100%;
  max-height: none;
  field-sizing: fixed;
  overflow: hidden;
  resize: none;
  background: transparent;
  outline: none;
  box-shadow: none;
}

mark {
  padding: 0.12em 0;
  border-radius: 3px;
  color: inherit;
  background: color-mix(in srgb, var(--tone) 13%, transparent);
  box-shadow: 0 1.5px 0 color-mix(in srgb, var(--tone) 60%, transparent);
}

mark.current {
  background: color-mix(in srgb, var(--tone) 24%, transparent);
}

mark.tone-aside {
  background: none;
  box-shadow: none;
  text-decoration: underline dotted var(--tone) 1.5px;
  text-underline-offset: 0.3em;
}

mark.tone-disputed,
mark.tone-doubtful {
  box-shadow: none;
  text-decoration: underline wavy var(--tone) 1px;
  text-decoration-skip-ink: none;
  text-underline-offset: 0.3em;
}

mark.following {
  outline: 1.5px dashed var(--tone);
}

/* A textarea can't run over several pages, so the copy behind it is what's printed. */
@media print {
  textarea { display: none }

  .sheet,
  .sheet:focus-within,
  .sheet .backdrop mark {
    background: none;
    box-shadow: none;
    outline: none;
    text-decoration: none;
  }

  .backdrop {
    padding: 1cm;
    color: black;
    font-size: 12pt;
    line-height: 1.5;
  }
}
