.room {
  display: grid;
  grid-template: auto minmax(0, 1fr) / minmax(0, 1fr);
  height: 100dvh;
  --panel-width: 25rem;
}

.room > header {
  display: flex;
  align-items: center;
  gap: 0.25rem;
  padding: 0.6rem 1rem;
  border-bottom: 1px solid var(--border);
}

.room h1 {
  display: flex;
  align-items: center;
  gap: 0.5rem;
  margin: 0 auto 0 0;
  font-size: 1.15rem;
  white-space: nowrap;
}

.room h1 svg { color: var(--primary-text) }

/* A question can have many paragraphs. They scroll by themselves, so that it opens on the first. */
.room > dialog p { max-height: 55dvh; overflow-y: auto; white-space: pre-line }

.network-menu { min-width: 0; margin-left: 0.4rem }
.network-menu span { overflow: hidden; text-overflow: ellipsis }

.room > main {
  display: grid;
  grid-template: minmax(0, 1fr) / minmax(0, 1fr) var(--panel-width);
}

.room aside { display: grid; grid-template: auto minmax(0, 1fr) / minmax(0, 1fr) }
.room aside > [role=tablist] { margin: 0; padding-inline: 1.25rem }

/* Messages go over the map, above its key, where they hide none of the panel's buttons. */
@media (width >= 52rem) {
  .toasts { --toasts-inset: auto calc(var(--panel-width) + 1rem) 3rem auto }
}

/* On a phone, the map stays at the top while the panel scrolls under it. */
@media (width < 52rem) {
  .room > header { gap: 0; padding: 0.35rem 0.6rem }
  .room h1 { gap: 0.3rem; font-size: 0.95rem }
  .network-menu span { display: none }
  .room > main { grid-template: min(82vw + 2rem, 45dvh) minmax(0, 1fr) / minmax(0, 1fr) }
}
