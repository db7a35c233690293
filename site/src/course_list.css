.courses { margin: 0; padding: 0; list-style: none }
.courses > li, .total { display: flex; gap: 0.75rem; margin: 0; padding-block: 0.75rem; border-top: 1px solid var(--border) }
.courses > li { align-items: start; break-inside: avoid }
.courses .titled { flex: 1 }
.courses a { color: inherit; text-decoration: none }
.courses a:hover { text-decoration: underline }
.delay { color: var(--warning); font-size: 0.875rem }
.caveat { max-width: none; margin: 0.75rem 0 0 }
.fee { min-width: 3.5rem; text-align: end; font-variant-numeric: tabular-nums; white-space: nowrap }
.total { max-width: none; justify-content: space-between; padding-bottom: 0; font-weight: 650 }

@media screen and (width < 40rem) {
  .courses > li { flex-wrap: wrap; row-gap: 0.375rem }
  .controls { order: 1; width: 100%; padding-left: 2.15rem }
}
