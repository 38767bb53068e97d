.ticket {
  padding: 0.8rem 0.7rem;
  background: var(--cream);
  border: 4px double var(--signal-red);
  border-radius: 0.6rem;
  box-shadow: 0 6px 14px #5a3d1426;
}

small, h3, p { display: block; margin: 0; text-align: center }
small { color: var(--signal-red); font-weight: 700; letter-spacing: 0.14em; text-transform: uppercase }
h3 { font: 700 1.8rem/1.5 var(--font-heading) }
p { margin-bottom: 0.75rem; padding-bottom: 0.7rem; border-bottom: 2px dashed var(--rule) }
