@import "stet/look";

/* The build works out the page's colors from this one. */
@palette { color: #2c6a4d; gray: warm }

/* Many residents are older, so the text is a little larger than usual. */
:root {
  --font-size: 16.5px;
  --font-heading: Charter, "Bitstream Charter", "Iowan Old Style", Georgia, serif;
  --radius: 0.6rem;
  --background: light-dark(#f8f4ea, #171612);
}

.brand { font-family: var(--font-heading); font-size: 1.15rem }
.lead { font-size: 1.15rem; color: var(--muted-foreground) }
.own-account { display: flex; align-items: center; gap: 0.5rem; color: inherit; text-decoration: none }

/* Signing in */
.welcome {
  display: grid;
  grid-template-columns: repeat(auto-fit, minmax(min(100%, 22rem), 1fr));
  align-items: center;
  gap: 2.5rem 4rem;
  max-width: 66rem;
  min-height: 100dvh;
  margin-inline: auto;
  padding: 2rem 1.25rem;
}
.welcome h1 { font-size: clamp(2.2rem, 6vw, 3.4rem); line-height: 1.05 }
.sign-in { width: 100%; max-width: 26rem; margin-inline: auto }
.signed-out { visibility: hidden }
.sign-in-again { width: 26rem; border: 0; background: none; box-shadow: none }
.sign-in-again[open] { display: grid; gap: 1rem }
.sign-in-again > .row { order: -1 }
.sign-in-again::backdrop { background: var(--background) }
fieldset[name=code] { display: contents }
.waiting { padding: 2.5rem; text-align: center }
.waiting > svg { width: 3rem; height: 3rem; margin-inline: auto; color: var(--primary-text) }

/* People */
.newcomer { flex-wrap: wrap }
.newcomer > .row { flex: 0 1 auto; --gap: 0.25rem }
