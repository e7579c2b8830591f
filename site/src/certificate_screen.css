.certificate {
  display: grid; justify-items: center; gap: 1rem; max-width: 46rem; margin-inline: auto; padding: clamp(1rem, 6vw, 3.5rem);
  border: 6px double var(--ink); background: var(--card); text-align: center; overflow-wrap: anywhere;
}
.certificate > * { margin: 0 }
h1 { color: var(--spot); font-size: 1.5rem; letter-spacing: .14em }
h2 { font-size: clamp(2rem, 7vw, 3.5rem); line-height: 1 }
p { max-width: 30rem; font-size: 1.1rem }
.bars { width: 100% }
footer { padding: .5rem 1.5rem 0; border-top: 1px solid var(--ink) }

@media print {
  .screen-only { display: none }
}
