/* How the page fits its window: first the layouts, and then what gives way in a narrow panel. The
   other sheets have no sizes at which they change, but for the egg's place in its own stand, which
   is in src/views/stage.css.

   Layout     Window, in pixels                    The egg is
   Wide       820 wide or more                     beside the panel
   Narrow     568 to 819 wide, and landscape       beside the panel, with less room
   Stacked    any other that's under 820 wide      above the panel, which scrolls under it
   Scrolling  under 568 wide and under 520 tall    above the panel, and the whole page scrolls
   Paper      printed                              left out

   CSS can't name a limit, so 820, 568 and 520 each appear more than once below. To move one, change
   all of its uses here, `tight_sizes` in src/fitting.tests, and README.md.

   This sheet is loaded before the others. Each selector begins with `body`, so that it outranks
   the same selector in those. */

/* Wide. The other layouts start from this one. */
body .page {
  display: grid;
  grid-template: auto minmax(0, 1fr) / minmax(0, 1fr);
  height: 100dvh;
}

body .workshop {
  display: grid;
  grid-template: minmax(0, 1fr) / minmax(0, 1fr) clamp(27rem, 47%, 46rem);
}

/* Narrow. The panel can't keep its 27rem, so it shares the width with the egg. */
@media screen and (width < 820px) and (orientation: landscape) {
  body .workshop { grid-template-columns: minmax(15.5rem, 2fr) minmax(0, 3fr) }
}

/* Stacked. There's no room for two columns, or there's more to be had in two rows. */
@media screen and (width < 820px) and (orientation: portrait), screen and (width < 568px) {
  body .workshop {
    grid-template: minmax(min-content, max(15rem, 44%)) minmax(0, 1fr) / minmax(0, 1fr);
  }
}

/* Scrolling. Two rows would leave no room for the controls. The egg has no set height to fill, so
   it's given one, and no less than the 125 pixels that it has in src/views/stage.css. */
@media screen and (width < 568px) and (height < 520px) {
  body .page, body .workshop { display: block; height: auto }
  body .sheet { flex: none; overflow: visible }
  body .stand { flex-basis: max(125px, 45dvh) }
}

/* Paper. The open tab has the whole sheet. */
@media print {
  body .page, body .workshop, body .bench { display: block; height: auto }
  body :is(.tools, .stage, .bench > [role="tablist"], .screen-only) { display: none !important }
  body .sheet { display: block; padding-inline: 0; overflow: visible }
  body .masthead { padding-inline: 0 }
}

/* The subtitle doesn't fit between the title and the tools. */
@media screen and (width < 1000px) {
  body .masthead p { display: none }
}

/* In all but Wide, the tools' words don't fit either, and the margins shrink. */
@media screen and (width < 820px) {
  body .masthead { gap: 0; padding: 0.2rem 0.25rem calc(0.2rem + 7px) 0.9rem }
  body h1 { font-size: 1.2rem }
  body .tools span { display: none }
  body .tools button { padding-inline: 0.6rem }
  body .bench > [role="tablist"] { padding: 0 0.9rem }
  body .sheet { padding-inline: 0.9rem }
}

/* In all but Wide, and in Wide too if it's low, the egg needs the height of what's round it. */
@media screen and (width < 820px), screen and (height < 520px) {
  body .stage { padding: 0.6rem 0.5rem 0.4rem }
  body .stand { margin-bottom: 0.3rem }
  body .spin { top: 0.3rem; right: 0.3rem }
  body .timeline { gap: 0.2rem }
  body .caption { flex-wrap: wrap; row-gap: 0.2rem }

  /* Two lines fit beside the button, so the strip doesn't move from one step to the next. */
  body .caption p { flex: 1 1 5.5rem; margin: 0; line-height: 1.05rem }
  body .caption button { height: 2.1rem; min-height: 0; padding-block: 0; font-size: 0.875rem }
  body .caption strong { display: block; font-size: 1rem; line-height: inherit }
  body .caption small { display: none }
  body .frames { --widest: 32px }
  body .frames button { padding-block: 1px }
}

/* The panel goes by its own width, in every layout. Its limits run from the widest down, and each
   adds to those above it. `tight_sizes` has windows in which the panel is just 35rem and 32rem. */
body .bench { container: bench / inline-size }

/* Fifteen motifs in a row would be too small to tell apart. */
@container bench (width < 36rem) {
  body .motifs { grid-template-columns: repeat(10, minmax(0, 1fr)) }
}

@container bench (width < 35rem) {
  /* A band's row has no room for a long swatch, or for its badge, which goes under the contents. */
  body .band { grid-template-columns: 6.6rem 3rem minmax(0, 1fr); grid-auto-flow: row; gap: 0.4rem }
  body .band .badge { grid-area: 2 / 3; justify-self: start }

  /* "Mirror top and bottom" is cut to its first word, to stay beside Add and Remove. */
  body .optional { display: none }

  /* A dye's row has no room for its badge either, which goes above, where the wash comes. */
  body .dye-row {
    display: grid;
    grid-template-columns: auto minmax(0, 1fr) auto auto;
    gap: 0 0.4rem;
  }

  body .dye-row .badge {
    order: -1;
    grid-column: 1 / -1;
    justify-self: start;
    margin-bottom: 0.25rem;
  }

  body .dye-row .name small { display: block }
  body .dye-row button:not([role="menuitem"]) { padding-inline: 0.5rem }
}

@container bench (width < 32rem) {
  /* Four eggs or four tools don't fit in a row with their names. */
  body .choices { grid-template-columns: 1fr 1fr }

  /* The four cuts don't fit beside Flip with their pictures. */
  body .segmented svg { display: none }

  /* Twelve colors don't fit beside their label, so that goes above them. */
  body .dyes { grid-template-columns: repeat(12, minmax(0, 1fr)) }
  body .dyes > span { grid-column: 1 / -1 }
}

/* A step's words don't fit beside its pictures. */
@container bench (width < 30rem) {
  body .step { flex-direction: column }
}

@container bench (width < 24rem) {
  /* The cuts and the fills don't fit in a row with their usual padding. */
  body .line .segmented button { padding-inline: 0.3rem }

  /* Twelve colors in a row would be too small to press. */
  body .dyes { grid-template-columns: repeat(6, minmax(0, 1fr)); row-gap: 0.25rem }

  /* A dye's name needs the room of Swap's arrow, and some of its blot's. */
  body .dye-row .blot { width: 1.5rem }
  body .dye-row button > svg { display: none }
}

@container bench (width < 22rem) {
  /* The four tabs need the margins. */
  body .bench > [role="tablist"] { padding: 0 0.4rem }

  /* Four starters don't fit in a row with their names. */
  body .starters { grid-template-columns: repeat(3, minmax(0, 1fr)) }

  /* A band's contents need some more of its swatch's room. */
  body .band { grid-template-columns: 6.6rem 2rem minmax(0, 1fr) }

  /* A dye's buttons don't fit beside its name, so they go under it. */
  body .dye-row { grid-template-columns: auto minmax(0, 1fr) auto; row-gap: 0.2rem }
  body .dye-row .name { grid-column: 2 / -1 }
  body .dye-row .name small { display: inline }
  body .dye-row .segmented { grid-column: 2; justify-self: start }
}
