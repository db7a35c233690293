.client { display: grid; grid-template-columns: minmax(0, 1fr); gap: 1.5rem; align-items: start }

@media screen and (width >= 62rem) {
  .client { grid-template-columns: minmax(0, 1fr) 20rem }
}

/* What someone holds is recorded before their occupation is chosen. */
@media (width < 62rem) {
  .undecided > aside { order: -1 }
}

.facts { display: grid; grid-template-columns: auto 1fr; align-items: baseline; gap: 0.25rem 1rem; margin: 0 }
.facts dt { color: var(--muted-foreground) }
.facts dd { margin: 0; overflow-wrap: anywhere }
