.panel {
  display: flex;
  flex-direction: column;
  gap: 1.1rem;
  min-height: 0;
  padding: 1rem 1.25rem 1.5rem;
  overflow-y: auto;
  overflow-wrap: anywhere;
}

.panel > * { flex: none }
.panel :is(h2, h3, p, hgroup) { margin: 0 }
.panel h2 { font-size: 1.3rem }
.panel section { display: grid; gap: 0.35rem; outline: none }
.panel p.muted { font-size: 0.875rem }

.panel section > h3 {
  color: var(--muted-foreground);
  font-size: 0.75rem;
  letter-spacing: 0.07em;
  text-transform: uppercase;
}

.panel > footer { display: flex; flex-wrap: wrap; gap: 0.5rem }
.panel > footer button { flex: auto; padding-inline: 0.4rem }

/* The order's button stays in sight, except on a phone, where the lists need the room. */
@media (width >= 52rem) {
  .panel { scroll-padding-bottom: 4.5rem }

  .panel > footer {
    position: sticky;
    bottom: -1.5rem;
    margin: auto -1.25rem -1.5rem;
    padding: 0.7rem 1.25rem;
    border-top: 1px solid var(--border);
    background: var(--background);
  }
}

.finder input { width: 100% }
.burst-heading { display: flex; align-items: start; justify-content: space-between; gap: 0.5rem }
.panel button { flex: none }

.totals { display: grid; grid-template-columns: 1fr 1.3fr; gap: 0.6rem; margin: 0 }
.totals > div { border: 1px solid #7fb7e030; padding: 0.6rem 0.85rem; border-radius: var(--radius); background: var(--night) }
.totals dt { color: #b9d0e2; font-size: 0.8rem; font-weight: 400 }
.totals dd { margin: 0; font-size: 2rem; font-weight: 700; line-height: 1.15; font-variant-numeric: tabular-nums }
.totals .to-close dd { color: var(--close) }
.totals .without dd { color: #ff9a78 }

.impossible {
  display: grid;
  gap: 0.5rem;
  padding: 0.9rem 1rem;
  border-radius: var(--radius);
  color: white;
  background: #a52a12;
}

.impossible h3 { display: flex; align-items: center; gap: 0.5rem; font-size: 1.15rem }
.impossible .route { color: #ffd9cc; font-size: 0.85rem }

/* This has a frame, so that who'd be dry then isn't taken for who is dry now. */
.shutdown { padding: 0.8rem 1rem 0.5rem; border: 2px solid light-dark(#a52a12, var(--burst)); border-radius: var(--radius) }
.panel :is(.shutdown, .restoring, .normal) > h3 { color: inherit; font-size: 1.05rem; letter-spacing: normal; text-transform: none }
:is(.shutdown, .restoring, .normal) > [role=status] { font-weight: 600 }

.restoring, .normal { padding: 0.8rem 1rem 0.5rem; border: 2px solid var(--primary); border-radius: var(--radius) }
.rows.back svg { color: var(--primary-text) }

/* Lists of valves and neighborhoods */
.rows { margin: 0; padding: 0; list-style: none }
.rows li { display: flex; align-items: center; gap: 0.7rem; margin: 0; padding: 0.45rem 0 }
.rows li + li { border-top: 1px solid var(--border) }
.rows li > div { flex: 1; min-width: 0; line-height: 1.3 }
.rows small { display: block; color: var(--muted-foreground); font-size: 0.8rem }
.rows.dry svg { color: light-dark(#8a6a3c, var(--dry)) }
.rows.dry [data-cause=in_zone] svg { color: light-dark(#cf4417, var(--burst)) }

.tag {
  min-width: 2.9rem;
  max-width: 8rem;
  padding: 0.25rem 0.5rem;
  border-radius: 1rem;
  color: var(--night);
  background: var(--close);
  font-size: 0.9rem;
  text-align: center;
}

.marks { display: grid; flex: none; gap: 0.25rem }
.verb { min-width: 2.5rem; font-weight: 600 }
.rows .is-shut .tag { background: var(--shut); box-shadow: inset 0 0 0 1px #7d93a5 }
.rows:is(.stuck-open, .stuck-shut) .tag { background: var(--stuck) }

/* The walk. Its caption has a least height, so that Next stays under the pointer. */
.walk {
  display: grid;
  gap: 0.4rem;
  padding: 0.5rem 0.9rem 0.9rem;
  border: 1px solid var(--primary);
  border-radius: var(--radius);
  background: color-mix(in oklab, var(--primary) 7%, var(--background));
  outline: none;
}

.walk :is(header, footer) { display: flex; align-items: center; gap: 0.5rem }
.walk small { color: var(--muted-foreground); white-space: nowrap }
.walk progress { flex: 1; min-width: 0; height: 0.3rem }
.walk .caption { min-height: 6.2rem }
.walk h3 { margin-bottom: 0.2rem; font-size: 1.1rem }
.walk footer .primary { min-width: 5.5rem; margin-left: auto }

.revision:not(:empty) {
  padding: 0.5rem 0.75rem;
  border-left: 3px solid var(--close);
  background: color-mix(in oklab, var(--close) 16%, var(--background));
  font-size: 0.9rem;
}

.panel .isolated:not(:empty) {
  padding: 0.5rem 0.75rem;
  border-left: 3px solid #2e9e5b;
  background: color-mix(in oklab, #2e9e5b 16%, var(--background));
  font-weight: 600;
}

.closing .badge { margin-left: 0.4rem }

/* The editor */
.tools { display: grid; grid-template-columns: repeat(6, 1fr); gap: 0.4rem }
.tools button { grid-column: span 2; flex-direction: column; gap: 0.2rem; height: auto; padding: 0.55rem 0.2rem; font-size: 0.85rem }
.tools button:first-child { grid-column: span 6; flex-direction: row; gap: 0.5rem }
.tools [aria-pressed=true] { color: var(--primary-foreground); background: var(--primary) }
.tools .sideways { rotate: 90deg }

.text-dialog { --code-min-height: 30dvh; --code-max-height: 46dvh; width: 46rem; max-width: calc(100vw - 1.5rem) }
.text-dialog footer { display: flex; flex-wrap: wrap; gap: 0.5rem }
.text-dialog footer .end { margin-left: auto }

/* Weak spots */
.panel td small { display: block; white-space: normal; color: var(--muted-foreground) }
.panel button.link { max-width: 100%; text-align: start; white-space: normal }
