@import "stet/look";

/* The blue of a rooftop water tank, on warm plaster. Green, amber and red are kept for promises. */
@palette { color: #1b5fa6; gray: warm }

:root {
  --radius: 0.625rem;
  --font-size: 1rem;
  --kept: light-dark(#1c7a45, #4cb87b);
  --kept-late: light-dark(#8fc7a3, #2c6645);
  --moved: light-dark(#b86e00, #e0a23c);
  --overdue: light-dark(#c0352b, #f0756b);
  --waiting: light-dark(#7440a8, #c09af0);
  --not-due: light-dark(#c9c4bd, #5c5853);
}

/* Anything that someone types can be one long word. */
body { overflow-wrap: anywhere }

h1 { font-weight: 750; letter-spacing: -0.02em }
.list small { white-space: normal }
nav .badge { padding-inline: 0.45em; border-radius: 1em; background: var(--overdue); color: var(--background); font-weight: 700 }
.newcomers > li { flex-wrap: wrap; justify-content: end }
.newcomers > li > div { flex: 1 1 14rem }
.roles { flex-wrap: wrap; height: auto }
.account-links { --gap: 0.375rem; flex-wrap: nowrap }
.card.narrow { max-width: 34rem }

.sign-in { width: 100%; max-width: 24rem; margin-inline: auto }
.sign-in button { width: 100% }
.signed-out { visibility: hidden }
.sign-in-again { width: 26rem; border: 0; background: none; box-shadow: none }
.sign-in-again[open] { display: grid; gap: 1rem }
.sign-in-again > .row { order: -1 }
.sign-in-again::backdrop { background: var(--background) }
fieldset.contents { display: contents }
.inline-form { max-width: 34rem }
.inline-form > button { align-self: end }
.inline-form > :first-child { flex: 1 }

/* The forum */

.written { white-space: pre-wrap }
.filters > * { flex: 1 1 9rem; width: auto; max-width: 20rem }

.topic-icon {
  display: inline-grid;
  flex: none;
  place-items: center;
  width: 2.5rem;
  height: 2.5rem;
  border-radius: var(--radius);
  background: color-mix(in oklab, var(--primary) 12%, transparent);
  color: var(--primary-text);
}
.topic-icon svg { width: 1.3rem; height: 1.3rem }

.threads > li { position: relative }
.threads :is(a, strong) { color: inherit; font-weight: 600; text-decoration: none }
.threads a::after { content: ""; position: absolute; inset: 0 }
.threads > li:hover a { color: var(--primary-text) }
.threads .unanswered { color: var(--waiting); font-weight: 600 }
.badge.waiting { background: color-mix(in oklab, var(--waiting) 13%, transparent); color: var(--waiting) }

@media (width < 40rem) {
  .threads > li { display: grid; grid-template-columns: auto minmax(0, 1fr); row-gap: 0.375rem }
  .threads .badge { grid-column: 2; justify-self: start }
}

.new-thread { max-width: 44rem }
.topics { display: grid; grid-template-columns: repeat(auto-fill, minmax(8rem, 1fr)); gap: 0.5rem }
.topics label {
  position: relative;
  display: grid;
  grid-template-columns: 1fr;
  align-content: start;
  justify-items: center;
  gap: 0.5rem;
  padding: 0.875rem 0.5rem;
  border: 1px solid var(--border);
  border-radius: var(--radius);
  text-align: center;
  cursor: pointer;
}
.topics label:has(:checked) { border-color: var(--primary); box-shadow: 0 0 0 1px var(--primary) }
.topics input { position: absolute; inset: 0.5rem auto auto 0.5rem }

.thread-heading { flex-wrap: nowrap; justify-content: start; align-items: start; gap: 0.875rem }

.post { display: grid; grid-template-columns: auto minmax(0, 1fr); align-items: start; gap: 0.75rem }
.post > div {
  display: grid;
  gap: 0.375rem;
  padding: 0.75rem 1rem;
  border-radius: var(--radius);
  border-start-start-radius: 0.125rem;
  background: var(--muted);
}
.post.from-staff > div { background: color-mix(in oklab, var(--primary) 9%, var(--background)) }
.post header { display: flex; flex-wrap: wrap; align-items: center; gap: 0.125rem 0.5rem }
.post time { font-size: 0.85em }

.thread { display: grid; grid-template-columns: minmax(0, 1fr); align-items: start; gap: 1rem 2rem }
@media (width >= 56rem) {
  .thread { grid-template: auto 1fr / minmax(0, 1fr) 26rem }
  .thread > aside { grid-area: 1 / 2 / span 2 }
}

.attachment { display: flex; gap: 0.5rem; font-size: 0.9em; font-weight: 600 }
.attachment:not(.danger) { color: var(--primary-text) }
.attachment svg { flex: none; margin-top: 0.15em }

.photos { display: flex; flex-wrap: wrap; gap: 0.5rem }
.photos img { display: block; width: 7rem; height: 7rem; border-radius: 0.5rem; object-fit: cover }
.post .uploads:not(:has(li)) { display: none }
.post .add-photo { justify-self: start; border: 1px solid var(--border); background: var(--card) }
.photo-viewer { width: 56rem; max-width: calc(100vw - 1rem) }
.photo-viewer > .zoomable { height: 65dvh }

.date-field { display: grid; gap: 0.5rem }
.date-field [aria-pressed=true] { background: var(--primary); color: var(--primary-foreground) }
.date-field input { max-width: 14rem }

/* A promise */

.promise { --tone: var(--primary); display: grid; align-content: start; gap: 0.875rem }
.promise.is-kept { --tone: var(--kept) }
.promise.is-overdue { --tone: var(--overdue) }
.promise > header { display: grid; grid-template-columns: auto minmax(0, 1fr); align-items: start; gap: 0.875rem }
.promise > :not(dialog) { margin: 0 }
.promise h3 { font-size: 1.05rem; line-height: 1.3 }

.leaf {
  display: grid;
  width: 3.5rem;
  overflow: hidden;
  border: 1px solid var(--tone);
  border-radius: 0.5rem;
  font-size: 0.7rem;
  font-weight: 700;
  text-align: center;
  text-transform: uppercase;
  print-color-adjust: exact;
}
.leaf > :first-child { padding: 0.1rem; background: var(--tone); color: var(--background) }
.leaf > :last-child { padding-bottom: 0.2rem; color: var(--muted-foreground) }
.leaf strong { font-size: 1.5rem; line-height: 1.2 }

.dates { margin-top: 0.2rem; color: var(--muted-foreground); font-size: 0.9em }
.dates s { text-decoration-color: var(--overdue); white-space: nowrap }
.dates b { color: var(--foreground); white-space: nowrap }
.waited { margin-top: 0.2rem; color: var(--waiting); font-size: 0.9em }
.badges { display: flex; flex-wrap: wrap; gap: 0.375rem }
.badges .badge { font-size: 0.8rem; font-weight: 600 }

.story { display: grid; margin: 0; padding: 0; font-size: 0.9em; list-style: none }
.story li { --dot: var(--primary); display: grid; grid-template-columns: 4.875rem minmax(0, 1fr); gap: 0; margin: 0 }
.story li > :not(time) {
  position: relative;
  grid-column: 2;
  margin: 0;
  padding: 0 0 0.4rem 0.875rem;
  border-inline-start: 2px solid var(--border);
}
.story p::before {
  content: "";
  position: absolute;
  inset: 0.4em auto auto -6px;
  width: 10px;
  height: 10px;
  border-radius: 50%;
  background: var(--dot);
}
.story time { font-size: 0.9em; line-height: 1.7; white-space: nowrap }
.story q { color: var(--muted-foreground); font-style: italic }
.story .moved { --dot: var(--moved) }
.story .confirmed { --dot: var(--kept) }
.story .disputed { --dot: var(--overdue) }
.story .reopened { --dot: var(--waiting) }

.wait { --gap: 0.75rem }

.withheld { color: var(--muted-foreground); font-style: italic }
.hidden-mark { display: flex; gap: 0.375rem; color: var(--muted-foreground); font-weight: 600 }
.hidden-mark svg { flex: none; margin-top: 0.15em }

.question {
  --gap: 0.75rem;
  padding: 0.875rem;
  border-radius: var(--radius);
  background: color-mix(in oklab, var(--primary) 9%, var(--card));
  font-weight: 600;
}
.question button { flex: 1 }
.question button:not(.primary) { background: var(--card); border: 1px solid var(--border) }

.week p { margin: 0 }

.promise-grid {
  display: grid;
  grid-template-columns: repeat(auto-fill, minmax(min(21rem, 100%), 1fr));
  gap: 1rem;
}
.promise-grid > p { grid-column: 1 / -1 }
.promise > a { justify-self: start; font-size: 0.9em }

/* The public board */

.kept { --tone: var(--kept) }
.kept-late { --tone: var(--kept-late) }
.moved { --tone: var(--moved) }
.overdue { --tone: var(--overdue) }
.not-due { --tone: var(--not-due) }
.waiting { --tone: var(--waiting) }

.hero {
  display: grid;
  grid-template-columns: minmax(0, 1fr) auto;
  align-items: end;
  overflow: hidden;
  border-radius: calc(2 * var(--radius));
  background: light-dark(#fbefd9, #2b2620);
}
.hero hgroup { align-self: center; padding: 2rem 0 2rem 2.25rem }
.hero h1 { max-width: 18em; font-size: clamp(1.6rem, 3.4vw, 2.5rem); line-height: 1.12 }
.hero p { max-width: 32em; margin-top: 0.75rem; color: var(--foreground) }
.hero img { display: block; width: min(26rem, 38vw); height: auto; border-radius: 0 }

.figures { display: grid; grid-template-columns: repeat(4, minmax(0, 1fr)) minmax(0, 1.4fr); gap: 1rem; margin-block: 1.75rem }
.figures > div { position: relative; padding-inline-start: 0.875rem; border-inline-start: 4px solid var(--tone, var(--not-due)) }
.figures dt { color: var(--foreground); font-weight: 600 }
.figures a { color: inherit }
.figures a::after { content: ""; position: absolute; inset: 0 }
.figures a svg { margin-inline-start: 0.25rem }
.figures dd { margin: 0; font-size: 0.85em }
.figures .count { color: var(--tone, inherit); font-size: 2.4rem; font-weight: 750; line-height: 1.15 }

.bar { display: flex; gap: 2px; width: 100%; height: 0.875rem; overflow: hidden; border-radius: 0.25rem }
.bar > span, .legend span { background: var(--tone); print-color-adjust: exact }
.lane-table table { min-width: 0; table-layout: auto }
.lane-table th:first-child { width: 50% }
.lane-cell { display: grid; grid-template-columns: 2fr 3fr; align-items: center; gap: 0.25rem 1rem; font-weight: 600 }
.lane-cell small { font-weight: 400 }
.backlog { white-space: normal }
.backlog strong { color: var(--waiting) }
.backlog small { display: block; color: var(--muted-foreground) }
.summary { --gap: 0.5rem }
.legend { display: flex; flex-wrap: wrap; gap: 0.25rem 1rem; margin: 0; padding: 0; font-size: 0.85em }
.legend li { display: flex; align-items: center; gap: 0.375rem; margin: 0 }
.legend span { width: 0.75rem; height: 0.75rem; border-radius: 0.2rem }

.explanation { --column-width: 14rem }
.explanation dt { color: var(--tone); font-weight: 700 }
.explanation dd { margin: 0.25rem 0 0 }

@media (width < 40rem) {
  .hero { grid-template-columns: minmax(0, 1fr); justify-items: end }
  .hero hgroup { padding: 1.25rem 1.25rem 0 }
  .hero img { width: 13rem }

  /* Each lane gets a line to itself, with its four figures below. */
  .lane-table :is(table, thead, tbody) { display: block }
  .lane-table tr { display: grid; grid-template-columns: repeat(4, minmax(0, 1fr)); height: auto }
  .lane-table th { min-width: 0; height: auto; padding-inline: 0; font-size: 0.8rem }
  /* The arrow goes above its word, since there's no room beside it. */
  .lane-table th button { flex-direction: column-reverse; align-items: end; gap: 0; height: auto; margin: 0; padding: 0 0 0.375rem }
  .lane-table th:first-child { display: none }
  .lane-table td { width: auto; min-width: 0; max-width: none; height: auto; padding: 0 0 0.5rem }
  .lane-table td:first-child { grid-column: 1 / -1; padding-block: 0.625rem 0.25rem; border: 0; box-shadow: none }
  .lane-cell { grid-template-columns: 1fr 1fr }
  .backlog small { font-size: 0.8rem; line-height: 1.25 }

  .figures { grid-template-columns: repeat(2, minmax(0, 1fr)) }
  .figures > .waiting { grid-column: 1 / -1 }
}

@media screen {
  .print-only { display: none }
}

@media print {
  .screen-only, .account-links, [role=tablist] { display: none }
  .promise-grid > .print-only { margin: 0; font-weight: 600 }
  .figures a { text-decoration: none }
  .promise, .threads > li { break-inside: avoid }
}
