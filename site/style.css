@import "stet/look";

/* The build works out the page's colors from this one. `stet doc PAGE-PARTS.look` has the other settings, and the classes. */
@palette { color: #9f2a3c; gray: warm }

:root {
  --font-serif: "Iowan Old Style", Charter, "Bitstream Charter", Georgia, serif;
  --font-heading: var(--font-serif);
  --curtain:
    linear-gradient(#0000, #1d0c10 75%),
    repeating-linear-gradient(90deg, #3d121b 0, #571a27 1.25rem, #3d121b 2.5rem);
  --spotlight: light-dark(#fff6e0, #33270f);
  --spotlight-edge: light-dark(#e2b24f, #8a6a24);
}

/* Each chair has a color, which also marks the posts that were written from it. */
.chair-1 { --chair: #e0705c }
.chair-2 { --chair: #dba53c }
.chair-3 { --chair: #4fa893 }
.chair-4 { --chair: #7c92dc }

.account-link { display: flex; align-items: center; gap: 0.5rem; color: inherit; text-decoration: none }
.account-link .wide-only { max-width: 14rem; line-height: 1.8; overflow: hidden; text-overflow: ellipsis; white-space: nowrap }

.sign-in { width: 100%; max-width: 24rem; margin-inline: auto }
.sign-in h2 { font-family: var(--font-serif); font-size: 1.5rem }
.signed-out { visibility: hidden }
.sign-in-again { width: 26rem; border: 0; background: none; box-shadow: none }
.sign-in-again[open] { display: grid; gap: 1rem }
.sign-in-again > .row { order: -1 }
.sign-in-again::backdrop { background: var(--background) }
fieldset[name=code] { display: contents }

form.card { max-width: none }
time { white-space: nowrap }

/* The cards beside a transcript, and the lists of people in them. */
.side-card { --gap: 0.625rem }
.side-card h2 { font-size: 1.15rem }
.roster { display: grid; gap: 0.625rem; max-height: 22rem; margin: 0; padding: 0; overflow-y: auto; list-style: none }
.roster li { display: flex; align-items: center; gap: 0.625rem; margin: 0 }
.roster li > div { display: grid; flex: 1; line-height: 1.3; overflow-wrap: anywhere }

.quote {
  padding-inline-start: 0.75rem;
  border-inline-start: 3px solid var(--border);
  font-size: 0.875rem;
  color: var(--muted-foreground);
  text-decoration: none;
  overflow-wrap: anywhere;
}
.quote > * { vertical-align: top }
a.quote:hover { color: var(--foreground) }
