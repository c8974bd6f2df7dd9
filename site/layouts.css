/*
The page has three layouts. These sizes are in pixels, at the usual 16 to a rem.

  Wide      Over 832 wide and over 480 high. The panels are beside the yard. The other sheets are
            written for this layout, and this one has all that the other two change.
  Sideways  At least 568 wide and at most 480 high, such as a phone on its side. The yard takes the
            whole height, and all else goes beside it.
  Narrow    Any other screen, such as an upright phone. The panels are below the yard.

The calendar, the week's end and "New week" also change shape when their own contents run out of
room. Those sizes are in their own sheets, and aren't tied to these.

This sheet comes first in the page, so its rules are nested in `body` to outrank the others'.
*/

/* Narrow. Sideways starts from these rules too. */
@media (max-width: 52rem), (max-height: 30rem) and (min-width: 35.5rem) {
  body {
    main { padding: 0 0.5rem 0.5rem; }
    .top { min-height: 3rem; gap: 0.25rem; }
    .top h1 { font-size: min(1.15rem, 5.4vw); }
    .tools button { min-width: 0; padding-inline: 0.55rem; }
    .tools span { display: none; }
    .score { font-size: 0.75rem; }

    .table { grid-template-columns: minmax(0, 1fr); gap: 0.5rem; }
    .stage { height: clamp(22rem, 100dvh - 20rem - var(--warning-height), 125vw); }
    aside .rival { order: 1; }
    .diary { flex: none; max-height: 16rem; }

    .turn { min-height: 14rem; gap: 0.4rem; }
    .turn [role="status"] { min-height: 0; }
    .cards { gap: 0.5rem; }
    .face { height: 4.25rem; width: min(6.5rem, 50vw - 4.75rem); gap: 0; }
    .face .thing { width: 2.6rem; }
  }
}

/* Sideways. */
@media (max-height: 30rem) and (min-width: 35.5rem) {
  body {
    /* These two exist only in this layout, and are used only in this block. */
    --margin: 0.25rem;
    --button-height: clamp(2.5rem, 13.5dvh, 2.75rem);

    main:has(> .table) {
      display: grid;
      grid-template: auto auto 1fr / minmax(0, 1fr) clamp(15.5rem, 42vw, 19.5rem);
      column-gap: var(--margin);
      padding: 0 var(--margin) var(--margin);
    }

    .top { min-height: 0; }
    .top h1 { font-size: min(1.15rem, 2.4vw); line-height: 1; white-space: normal; }
    .tools button { min-height: var(--button-height); }
    .link-warning { margin-bottom: 0.25rem; padding: 0.3rem 0.5rem; font-size: 0.8125rem; line-height: 1.2; }
    .link-warning button { padding-inline: 0.5rem; font-size: inherit; }

    .table { display: contents; }
    aside { grid-area: 3 / 2; gap: 0.5rem; }
    .panel { padding: clamp(0.3rem, 5dvh - 0.6rem, 0.6rem) min(0.75rem, 1.5vw); }

    /* A yard that was much taller than it's wide would lose the tags and points at its edges. */
    .stage { grid-area: 1 / 1 / -1; position: sticky; top: var(--margin); height: min(100dvh - 2 * var(--margin), 72vw); }

    /* The turn's panel shrinks with the screen, so that the longest prompt fits 568 by 290. */
    .turn { gap: clamp(0.25rem, 3dvh - 0.3rem, 0.4rem); font-size: clamp(0.8125rem, min(4.2dvh, 2.5vw), 1em); }
    .turn h2 { font-size: 1.1em; line-height: 1.2; }
    .turn h3 { line-height: 1; }
    .turn [role="status"] { line-height: 1.2; }
    .mouth { flex: 0 0 55%; gap: 0.4rem; }
    .face { width: 100%; height: clamp(3.4rem, 18dvh, 4.25rem); border-width: 2px; font-size: 0.7rem; line-height: 1; white-space: normal; }
    .face .thing { width: clamp(2rem, 11dvh, 2.6rem); }
    .waiting { flex: 1; grid-template-columns: repeat(3, minmax(0, 1fr)); gap: 0.4rem 0.1rem; }
    .waiting h3 { grid-column: span 3; margin: 0; }
    .find { width: auto; height: 3.4rem; }
    .find .thing { width: 100%; }
    .tag { left: -0.35rem; font-size: 0.7rem; line-height: 1.2; }
    .choices { gap: 0.35rem; }
    .choices button { min-height: var(--button-height); padding-inline: 0.25rem; font-size: inherit; }
  }
}
