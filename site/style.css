@import "stet/look";

/* The blue of a rooftop water tank, on warm plaster. Green, amber and red are kept for promises. */
@palette { color: #1b5fa6; gray: warm }

:root { --radius: 0.625rem }

h1 { font-weight: 750; letter-spacing: -0.02em }
.card.narrow { max-width: 34rem }

.sign-in { width: 100%; max-width: 24rem; margin-inline: auto }
.signed-out { visibility: hidden }
.sign-in-again { width: 26rem; border: 0; background: none; box-shadow: none }
.sign-in-again[open] { display: grid; gap: 1rem }
.sign-in-again > .row { order: -1 }
.sign-in-again::backdrop { background: var(--background) }
fieldset[name=code] { display: contents }

/* The forum */

.written { white-space: pre-wrap; overflow-wrap: anywhere }
.filters > * { flex: 1 1 9rem; width: auto; max-width: 20rem }

.topic-icon {
  display: inline-grid;
  flex: none;
  place-items: center;
  width: 2.5rem;
  height: 2.5rem;
  border-radius: var(--radius);
  background: color-mix(in oklab, var(--primary) 12%, transparent);
  color: var(--primary-text);
}
.topic-icon svg { width: 1.3rem; height: 1.3rem }

.threads > li { position: relative }
.threads a { color: inherit; font-weight: 600; text-decoration: none; overflow-wrap: anywhere }
.threads a::after { content: ""; position: absolute; inset: 0 }
.threads > li:hover a { color: var(--primary-text) }

.new-thread { max-width: 44rem }
.topics { display: grid; grid-template-columns: repeat(auto-fill, minmax(8rem, 1fr)); gap: 0.5rem }
.topics label {
  position: relative;
  display: grid;
  grid-template-columns: 1fr;
  align-content: start;
  justify-items: center;
  gap: 0.5rem;
  padding: 0.875rem 0.5rem;
  border: 1px solid var(--border);
  border-radius: var(--radius);
  text-align: center;
  cursor: pointer;
}
.topics label:has(:checked) { border-color: var(--primary); box-shadow: 0 0 0 1px var(--primary) }
.topics input { position: absolute; inset: 0.5rem auto auto 0.5rem }

.thread-heading { flex-wrap: nowrap; justify-content: start; align-items: start; gap: 0.875rem }
.thread-heading h1 { overflow-wrap: anywhere }

.post { display: grid; grid-template-columns: auto minmax(0, 1fr); align-items: start; gap: 0.75rem }
.post > div {
  display: grid;
  gap: 0.375rem;
  padding: 0.75rem 1rem;
  border-radius: var(--radius);
  border-start-start-radius: 0.125rem;
  background: var(--muted);
}
.post.from-staff > div { background: color-mix(in oklab, var(--primary) 9%, var(--background)) }
.post header { display: flex; flex-wrap: wrap; align-items: center; gap: 0.125rem 0.5rem }
.post time { font-size: 0.85em }
