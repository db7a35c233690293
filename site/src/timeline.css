.timeline {
  --names: clamp(7.5rem, 32%, 18rem);
  position: relative;
  padding-block: 2.5rem 1.75rem;
  break-inside: avoid;
  print-color-adjust: exact;
}

.calendar { position: absolute; inset: 0 0 0 var(--names); container-type: inline-size; font-size: 0.75rem }
.month { position: absolute; inset-block: 0 1.5rem; padding-left: 0.3rem; border-left: 1px solid var(--border) }
.month span { color: var(--muted-foreground) }
.month small { display: block; height: 1rem; color: var(--foreground); font-size: inherit; font-weight: 600 }

@container (width < 20rem) {
  .month { padding-left: 1px; font-size: 0.625rem }
}

.away, .legend::before {
  background: repeating-linear-gradient(135deg, var(--input) 0 1px, var(--muted) 1px 6px);
  print-color-adjust: exact;
}

.away { position: absolute; inset-block: 2.5rem 1.5rem; min-width: 2px }
.legend { display: flex; align-items: center; gap: 0.4rem; margin: 0 0 0 auto; color: var(--muted-foreground); font-size: 0.75rem }
.legend::before { content: ""; width: 1.25rem; height: 0.8rem }

.today { position: absolute; inset-block: 2.5rem 1.25rem; border-left: 2px solid var(--primary) }
.today span {
  position: absolute;
  top: 100%;
  translate: calc(-50% - 1px);
  padding-inline: 0.5rem;
  border-radius: 1rem;
  background: var(--primary);
  color: var(--primary-foreground);
}

/* The lanes all have one height, which is how a connector finds the lane that it comes from. */
.lane { display: grid; grid-template-columns: var(--names) 1fr; height: 2.5rem }
.name { display: flex; align-items: center; gap: 0.5rem; padding-right: 0.75rem; font-weight: 500 }
.name :last-child { overflow: hidden; text-overflow: ellipsis; white-space: nowrap }
.track { position: relative }

.bar {
  position: absolute;
  z-index: 1;
  inset-block: 0.55rem;
  min-width: 0.4rem;
  border-radius: 0.35rem;
  background: oklch(from var(--kind-ink) 0.64 0.13 h);
}

.connector {
  position: absolute;
  bottom: 50%;
  box-sizing: content-box;
  margin-left: -2px;
  border: solid var(--input);
  border-width: 0 0 1px 1px;
  border-bottom-left-radius: 0.4rem;
}

.undated {
  position: absolute;
  inset: 0.5rem 0;
  display: grid;
  place-content: center;
  border: 1px dashed var(--warning-mark);
  border-radius: 0.35rem;
  background: var(--warning-soft);
  color: var(--warning);
  font-size: 0.75rem;
}

/* On a phone each name goes above its bar, and the connectors would run through it. */
@media screen and (width < 40rem) {
  .timeline { --names: 0px }
  .lane { grid-template: 1.6rem 1.9rem / minmax(0, 1fr); height: auto }
  .name { z-index: 1; justify-self: start; max-width: 100%; background: var(--card) }
  .bar, .undated { inset-block: 0.2rem 0.5rem }
  .connector { display: none }
}
