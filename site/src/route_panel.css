.summary h2 { font: 600 1.4rem var(--font-heading) }

.requirements {
  display: grid;
  grid-template-columns: repeat(auto-fit, minmax(min(16rem, 100%), 1fr));
  gap: 0.5rem;
  margin: 0;
  padding: 0;
}

.requirements li { display: flex; gap: 0.6rem; margin: 0; padding: 0.5rem 0.75rem; border-radius: var(--radius); background: var(--muted) }
.requirements li :global(svg) { flex: none; margin-top: 0.15rem }
.requirements .met { background: var(--success-soft); color: var(--success) }

@media screen and (width < 40rem) {
  .summary :global(dt + dd) { font-size: 1.4rem }
}
