@import "stet/look";

/* The build works out the page's colors from this one. */
@palette { color: #2c6a4d; gray: warm }

/* Many residents are older, so the text and the controls are a little larger than usual. */
:root {
  --font-size: 16.5px;
  --font-heading: Charter, "Bitstream Charter", "Iowan Old Style", Georgia, serif;
  --spacing: 4.5px;
  --radius: 0.6rem;
  --background: light-dark(#f8f4ea, #171612);
}

/* These space their parts by a gap. */
:is(.notice, .paper, .pledge form) > * { margin-block: 0 }

.brand { font-family: var(--font-heading); font-size: 1.15rem }
.lead { font-size: 1.15rem; color: var(--muted-foreground) }
.own-account { display: flex; align-items: center; gap: 0.5rem; color: inherit; text-decoration: none }

/* Signing in */
.welcome { display: grid; gap: 2.5rem; max-width: 66rem; margin-inline: auto; padding: 1.5rem 1.25rem 4rem }
.welcome .brand { display: flex; align-items: center; gap: 0.5rem; color: inherit; font-weight: 700; text-decoration: none }
.hero { display: grid; grid-template-columns: repeat(auto-fit, minmax(min(100%, 22rem), 1fr)); align-items: center; gap: 2rem 4rem; margin-bottom: 1rem }
.hero h1 { font-size: clamp(2.2rem, 6vw, 3.4rem); line-height: 1.05 }
.hero .house { width: calc(10% - 0.2rem) }
.sign-in { width: 100%; max-width: 26rem; margin-inline: auto }
.hero .sign-in { max-width: none }
.sign-in button { width: 100% }
.sign-in a { justify-self: center }
.signed-out { visibility: hidden }
.sign-in-again { width: 26rem; border: 0; background: none; box-shadow: none }
.sign-in-again[open] { display: grid; gap: 1rem }
.sign-in-again > .row { order: -1 }
.sign-in-again::backdrop { background: var(--background) }
fieldset[name=code] { display: contents }
.waiting { padding: 2.5rem; text-align: center }
.waiting > svg { width: 3rem; height: 3rem; margin-inline: auto; color: var(--primary-text) }

/* A main column, with a narrower one beside it if there's room */
.with-aside { display: grid; gap: 1.75rem; align-items: start }
@media screen and (min-width: 56rem) {
  .with-aside { grid-template-columns: minmax(0, 1fr) 22rem }
}
.back { display: inline-flex; align-items: center; gap: 0.4rem; justify-self: start; text-decoration: none }
.tips { color: var(--muted-foreground) }
.tips :is(h2, strong) { color: var(--foreground) }
.tools { --gap: 0.5rem; padding-inline: 0.25rem; justify-self: start; align-self: start }

/* The board */
.topic { display: inline-flex; align-items: center; gap: 0.4rem; color: var(--primary-text); font-size: 0.875rem; font-weight: 600 }
.dates { display: flex; flex-wrap: wrap; gap: 0 0.8rem; margin: 0 }
.dates .activity { color: var(--foreground) }
.notices {
  display: grid;
  grid-template-columns: repeat(auto-fill, minmax(min(100%, 20rem), 1fr));
  gap: 1.25rem;
  margin: 0;
  padding: 0;
  list-style: none;
}
.notices:empty { display: none }
.notice { position: relative; display: flex; flex-direction: column; gap: 0.6rem; overflow-wrap: anywhere }
.notice:hover { border-color: var(--primary) }
.notice > header { display: flex }
.notice h2 { font-family: var(--font-heading); font-size: 1.35rem; line-height: 1.2 }
.notice h2 a { color: inherit; text-decoration: none }
.notice h2 a::after { content: ""; position: absolute; inset: 0 }
.notice .dates { flex-direction: column }
.notice > footer { display: grid; justify-content: start; justify-items: start; gap: 0.7rem; margin-top: auto; padding-top: 0.5rem }
.excerpt { display: -webkit-box; -webkit-box-orient: vertical; -webkit-line-clamp: 2; overflow: hidden; color: var(--muted-foreground) }

.reminders { max-width: none; margin-bottom: 1.75rem }
.reminders a { white-space: nowrap }
.takedown { font-size: 0.9rem; overflow-wrap: anywhere }
.next-part { margin-top: 3rem }
.next-part h2 { font-family: var(--font-heading); font-size: 1.6rem }
.sent-list > li { position: relative; flex-wrap: wrap; align-items: center; overflow-wrap: anywhere }
/* On a phone the status goes below, so that it doesn't squeeze the dates. */
.sent-list > li > div { flex: 1 1 20rem }
.sent-list h3 { margin: 0 0 0.2rem; font-family: var(--font-heading); font-size: 1.2rem }
.sent-list h3 a { color: inherit; text-decoration: none }
.sent-list h3 a::after { content: ""; position: absolute; inset: 0 }
.sent-list > li:hover h3 { color: var(--primary-text) }
.sent-list .row { row-gap: 0 }
.sent-list .gathering { display: grid; gap: 0.5rem; margin-top: 0.6rem }
.sent-list .gathering .row { gap: 0.35rem 0.8rem }

/* A letter */
.paper {
  display: grid;
  gap: 1.1rem;
  padding: clamp(1.25rem, 4vw, 3rem);
  border: 1px solid var(--border);
  border-radius: 3px;
  background: var(--card);
  box-shadow: 0 1px 2px #0001, 0 12px 28px -18px #0005;
  overflow-wrap: anywhere;
}
.paper > header { display: flex; flex-wrap: wrap; justify-content: space-between; gap: 0.5rem; font-size: 0.875rem }
.paper > footer { display: grid; gap: 0.9rem; padding-top: 1.1rem; border-top: 1px dashed var(--border) }
.paper .body { margin-block: 0.6rem }
.paper .address { margin-block: 0 0.3rem; color: var(--muted-foreground); font-size: 0.875rem }
.paper h1 { line-height: 1.2 }
.letter-text { font-family: var(--font-heading); font-size: 1.125rem; line-height: 1.6; white-space: pre-wrap }
textarea.letter-text { min-height: 16rem; max-height: none }

.signatures { display: grid; grid-template-columns: repeat(auto-fill, minmax(min(11rem, 45%), 1fr)); gap: 0.9rem 1.25rem; margin: 0; padding: 0; list-style: none }
.signatures li { display: grid; margin: 0; align-content: start }
.signatures span { border-bottom: 1px solid var(--border); color: light-dark(#1f3a75, #b5c8f5); font-family: var(--font-heading); font-size: 1.25rem; font-style: italic }
.signatures small { color: var(--muted-foreground) }
@media print {
  /* The header has the name of whoever is printing, which would single them out. */
  .shell > header, .back, .with-aside > aside, .thread, .sent-list .gathering { display: none }
  /* This may be the day of a pledge that's waiting. */
  .sent-list .activity { display: none }
  /* A question about sending or adding names has the counts. */
  dialog:has(.confirm-buttons) { display: none }
  :root { --background: white }
  .paper { padding: 0; border: 0; box-shadow: none }
}

/* Pledges */
.ready { border-color: var(--primary); background: color-mix(in oklab, var(--primary) 9%, var(--card)) }
.tally { display: grid; gap: 0.4rem; font-size: 0.9rem; font-weight: 500 }
.street { display: flex; flex-wrap: wrap; align-items: end; gap: 0.3rem 0.2rem }
.house { width: 1.7rem; height: auto; flex: none }
.paper .house { width: 2.5rem }
.house .walls { fill: var(--muted); stroke: var(--muted-foreground); stroke-width: 1.2; stroke-linejoin: round; transition: fill 0.4s }
.house .windows { fill: var(--muted-foreground); opacity: 0.35; transition: fill 0.4s, opacity 0.4s }
.house.lit .walls { fill: #2c6a4d; stroke: light-dark(#1d4a35, #7fc4a0) }
.house.lit .windows { fill: #ffd666; opacity: 1 }
:is(.pledge, .ready, .own-part, .gathering) h2 { font-size: 1.35rem }
:is(.pledge, .ready, .own-part, .gathering) { --gap: 0.8rem }
.sentence { display: flex; flex-wrap: wrap; align-items: center; gap: 0.5rem }
.number-picker { display: inline-flex; align-items: center; gap: 0.25rem }
.number-picker input { width: 3.6rem; padding-inline: 0.25rem; font: inherit; text-align: center }

/* A thread */
.thread { margin-top: 2.5rem }
.thread > header { display: flex; flex-wrap: wrap; justify-content: space-between; align-items: center; gap: 0.5rem }
.thread h2 { font-family: var(--font-heading); font-size: 1.6rem }
.thread ol { display: grid; gap: 0.75rem; margin: 0; padding: 0; list-style: none }
.thread li, .thread li > * { margin-block: 0 }
.message { width: 88%; padding: 0.9rem 1.1rem; border-radius: 0.9rem; background: light-dark(#e3eddf, #1f3229); justify-self: end }
.message.from-owner { border: 1px solid var(--border); background: var(--card); justify-self: start }
.message > header { display: flex; flex-wrap: wrap; justify-content: space-between; gap: 0 1rem; padding-bottom: 0.3rem; font-size: 0.9rem }
.message time { color: var(--muted-foreground) }
.message p { white-space: pre-wrap; overflow-wrap: anywhere }
.settled { display: flex; justify-content: center; align-items: center; gap: 0.5rem; padding: 0.5rem; color: var(--primary-text); font-weight: 500 }

/* How it works */
.how { display: grid; gap: 2rem }
.steps { display: grid; grid-template-columns: repeat(auto-fit, minmax(min(100%, 16rem), 1fr)); gap: 1.5rem 2.5rem; margin: 0; padding: 0; list-style: none; counter-reset: step }
.steps li { margin: 0; counter-increment: step }
.steps li > * { margin-block: 0.3rem 0 }
.steps li::before { content: counter(step); color: var(--primary-text); font: 700 2rem/1 var(--font-heading) }
.steps p { color: var(--muted-foreground) }
.neighbors { display: grid; grid-template-columns: repeat(auto-fit, minmax(5.5rem, 1fr)); gap: 0.6rem }
.neighbors button { display: grid; justify-items: center; gap: 0.1rem; padding: 0.9rem 0.25rem; border: 1px solid var(--border); border-radius: var(--radius); background: none }
.neighbors button:hover { border-color: var(--primary) }
.neighbors button[aria-pressed=false] { border-style: dashed; border-color: var(--muted-foreground) }
.neighbors button[aria-pressed=false] .house { opacity: 0.3 }
.neighbors .house { width: 4rem; margin-bottom: 0.4rem }
.questions p { max-width: 44rem; color: var(--muted-foreground) }

/* People */
.newcomer { flex-wrap: wrap }
/* The look would cut these short, and the end of an address is where a look-alike differs. */
.newcomer :is(strong, small) { white-space: normal; overflow-wrap: anywhere }
dialog:has(.confirm-buttons) { overflow-wrap: anywhere }
.newcomer small.email { color: var(--foreground) }
.newcomer small.warning { color: light-dark(#8a5a00, #f0c060) }
.newcomer > .row { flex: 0 1 auto; --gap: 0.25rem }
.newcomer > input { margin-top: 0.35rem }
.selection { justify-content: space-between }
