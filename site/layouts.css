/* Every way in which the layout follows the window's size. The other sheets are for a window with
   room to spare, where the panel is beside the pool. These apply on top of them, and of each other:

     Layout      When                                        What gives way
     Laptop      up to 50em wide, or 940px high              the heading and the gaps
                 up to 940px high                            the field guide's and an ending's text
                 up to 780px high                            the pictures in the hand
     Small       up to 50em wide, or 600px high              the whole panel, and the notices
                 up to 600px high                            an ending
                 up to 450px high                            the notices again
     Narrow      under 40em wide                             the footer stops sticking
     Upright     portrait up to 50em wide, or under 640px    everything goes in one column
     Large text  a part of the panel under 16.5rem wide      fewer things go in a row

   Widths in em and rem follow the browser's font size. At the usual 16, 50em is 800px and 40em is
   640px. screens.tests and test/large_text.py try windows near these sizes.

   A view's own sheet comes after this one. So a rule for a view has to be more specific than the
   one that it overrides, which is why many begin with .panel or .stage. */

/* Laptop. At full size, the panel needs 941px to show the whole field guide above the footer. */
@media (max-width: 50em), (max-height: 940px) {
  h1 { font-size: 1.3rem }
  hgroup { display: flex; flex-flow: row wrap; gap: 0 6px; align-items: baseline; justify-content: space-between }
  .panel { gap: 10px; padding-top: 10px }
  .panel > header { gap: 4px }
  .panel > footer { padding-block: 4px }

  .panel .outlook, .outlook ol { gap: 4px }
  .outlook li button { padding: 1px 6px; line-height: 1.2 }
}

@media (max-height: 940px) {
  .panel .guide { gap: 6px; padding-top: 10px; font-size: 0.85rem; line-height: 1.3 }
  .panel .guide canvas { width: 40px; height: 40px }
  .panel .ending { gap: 6px; padding: 10px 12px; font-size: 0.875rem }
}

@media (max-height: 780px) {
  .hand .stones canvas { width: 60px; height: 60px }
}

/* Small. This gives up on the field guide, to keep the hand and the eight tides in sight. */
@media (max-width: 50em), (max-height: 600px) {
  h1 { font-size: 1.1rem }
  #shore { font-size: 0.8rem; line-height: 1.2 }
  .panel { gap: 4px; padding: 4px 10px 0 }
  .panel > header { gap: 2px }
  .panel > footer { padding-block: 0; box-shadow: 0 -1px var(--divider) }
  .panel > footer > * { min-height: 36px }
  .panel > footer svg { display: none }
  .panel > section button { scroll-margin-bottom: 2.25rem }

  .scoreboard dt { font-size: 0.75rem; line-height: 1.1 }
  .scoreboard dd { font-size: 1.4rem }

  .panel .hand, .hand .stones, .hand .tools { gap: 4px }
  .hand .stones button { display: flex; align-items: center; padding: 0 2px 0 0; border-radius: 10px; font-size: 0.75rem }
  .hand .stones canvas { width: 48px; height: 48px; margin-inline: -4px }
  .hand .tools button { min-height: 40px }

  .panel .outlook, .outlook ol { gap: 3px }
  .outlook h2 { font-size: 1rem; line-height: 1.1 }
  .outlook li button { min-height: 0; padding: 0 4px; border-radius: 8px }
  .outlook li small, .outlook sup { font-size: 0.75rem }
  .outlook b { font-size: 1rem; line-height: 1.1 }
  .outlook p { font-size: 0.8rem; line-height: 1.2 }

  .panel .rivals { margin-block: 8px }

  .stage.ahead #shown-tide { padding: 4px 10px; font-size: 0.85rem; line-height: 1.1 }
  .stage .confirm { bottom: 3px; min-height: 36px }
  .stage .notices { top: 4px }
  .stage .notices p { padding: 4px 12px; font-size: 0.85rem }

  /* Along with the alarm, it still ends above the middles of the top sites. */
  .stage .notices:has(.unread) p { padding-block: 2px; line-height: 1.2 }
}

/* An ending's chart comes last here, since it may have to be scrolled to. */
@media (max-height: 600px) {
  .panel .ending { gap: 4px; padding: 6px 8px }
  .ending h2 { font-size: 1.2rem }
  .ending p { line-height: 1.25 }
  .ending figure { order: 1 }
  .ending figure svg { max-height: 40px }
  .ending figcaption { margin-top: 0 }
  .ending .buttons { gap: 4px }
  .ending .buttons button { min-height: 40px; padding-inline: 4px }
}

/* Even three lines of a notice then end above the middles of the top sites. */
@media (max-height: 450px) {
  .stage .notices p { padding-block: 2px; font-size: 0.8rem; line-height: 1.2 }
}

/* Narrow. Large text may wrap the footer here, and then it would hide too much. */
@media (width < 40em) {
  .panel > footer { position: static }
}

/* Upright. The pool goes between the score and the rest of the panel. */
@media (max-width: 50em) and (orientation: portrait), (width < 640px) {
  main { display: flex; flex-direction: column; gap: 4px; padding-block: 4px 10px }
  .panel { display: contents }
  .panel > * { margin-inline: 14px }
  .panel > footer { position: static }
  .panel > header { order: -1 }

  .stage {
    /* The score, the hand, the eight tides and their gaps take about 286px, and this adds a few. */
    --rest-of-a-move: 292px;

    /* What that leaves on the smallest phone, which is 640px high. A shorter window scrolls. */
    --least-height: calc(640px - var(--rest-of-a-move));

    /* The picture is 1080 high by 1050 wide, so more than 103vw would only add shore. 90dvh keeps
       some of the panel in sight. */
    height: min(103vw, 90dvh, max(100svh - var(--rest-of-a-move), var(--least-height)));
    box-sizing: content-box;
  }
}

/* Large text. Nothing else makes a part of the panel this narrow. */
@container (width < 16.5rem) {
  .panel .scoreboard { grid-template-columns: repeat(3, auto); gap: 6px }
  .scoreboard small { font-size: 0.85rem }
  .hand .stones button { display: grid; padding: 0 }
  .hand .tools { grid-auto-flow: row; grid-template-columns: 1fr 1fr }
  .outlook ol { grid-template: repeat(3, 1fr) / repeat(3, 1fr) }
}

/* An ending's width leaves out its own padding. */
@container (width < 14.5rem) {
  .ending .buttons { grid-template-columns: 1fr }
}
