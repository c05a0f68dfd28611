@import "stet/look";

@palette { color: #2b4c9b; gray: warm; buttons: ink }

:root {
  --font-letter: Charter, "Bitstream Charter", "Sitka Text", Cambria, "Liberation Serif", serif;
  --page-width: 80rem;
  --gutter: clamp(0.75rem, 2.5vw, 2rem);
  --desk: light-dark(#f3efe7, #171614);
  --paper: light-dark(#fffefb, #22211e);
  --indian: light-dark(#a8480a, #f5a661);
  --international: light-dark(#2b4c9b, #9db7f5);
  scroll-padding-block: 8rem 3rem;
}

html,
body {
  background: var(--desk);
}

.style-indian { --style: var(--indian) }
.style-international { --style: var(--international) }

.tone-agreed { --tone: light-dark(#1a7549, #6fd3a0) }
.tone-alone { --tone: light-dark(#5b55a8, #b7b1f7) }
.tone-disputed { --tone: light-dark(#bd2432, #ff919a) }
.tone-doubtful { --tone: light-dark(#8f6200, #f0c45c) }
.tone-aside { --tone: var(--muted-foreground) }

.desk {
  display: grid;
  grid-template-columns: minmax(0, 1fr) 26rem;
  align-items: start;
  gap: 1.5rem;
  max-width: var(--page-width);
  margin: 0 auto;
  padding: 1rem var(--gutter) 2rem;
}

.margin {
  display: grid;
  grid-template-columns: minmax(0, 1fr);
  gap: 1rem;
}

.panel {
  padding: 0.9rem 1rem;
  border: 1px solid var(--border);
  border-radius: 10px;
  background: var(--paper);
  overflow-wrap: anywhere;
}

.panel h2 {
  margin: 0;
  font-size: 0.95rem;
}

/* Beside the letter, the margin stays in view and scrolls by itself. */
@media not (max-width: 58rem) {
  .margin {
    position: sticky;
    top: 4.85rem;
    max-height: calc(100dvh - 6.5rem);
    overflow-y: auto;
    scrollbar-width: thin;
  }
}

@media (max-width: 58rem) {
  .desk {
    grid-template-columns: minmax(0, 1fr);
    padding-top: 0.75rem;
  }
}

@media print {
  html, body { background: none }
  .desk { display: block; padding: 0 }
  .margin, .toasts { display: none }
}
