@import "stet/look";

/* The orange of a hot furnace. The build works out the page's other colors from it. */
@palette { color: #c2410c; gray: warm }

.brand svg { color: var(--primary-text) }
.account-link { color: inherit; text-decoration: none; --gap: 0.5rem }
.short-form { max-width: 28rem }
.tube-cards { display: grid; gap: 1rem; grid-template-columns: repeat(auto-fill, minmax(min(19rem, 100%), 1fr)) }

.welcome {
  display: grid;
  grid-template-columns: repeat(auto-fit, minmax(min(18rem, 100%), 1fr));
  place-content: center;
  align-items: center;
  gap: 3rem;
  max-width: 56rem;
  min-height: 100dvh;
  margin-inline: auto;
  padding: 1.5rem;
}
.welcome h1 { font-size: 2.5rem; line-height: 1.1 }
.welcome > :first-child > svg { width: 3rem; height: 3rem; color: var(--primary-text) }
.welcome > :first-child > p { font-size: 1.125rem }

.sign-in { width: 100%; max-width: 24rem; margin-inline: auto }
.signed-out { visibility: hidden }
.sign-in-again { width: 26rem; border: 0; background: none; box-shadow: none }
.sign-in-again[open] { display: grid; gap: 1rem }
.sign-in-again > .row { order: -1 }
.sign-in-again::backdrop { background: var(--background) }
fieldset[name=code] { display: contents }
