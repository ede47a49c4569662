/* The page's layouts, and the sizes that its style sheets have to agree on.

   A sheet asks for a layout by name, as in `@variant narrow { … }`, and the build writes out the
   media query. The layouts overlap, so within a sheet the later rule wins.

   Print follows the browser's default font, so each size has a part in px for what stays the same,
   such as drawings and padding, and a part in em or rem for what holds print. The max() keeps a
   font under 16 pixels from shrinking it.

   The tests measure windows on both sides of these limits. If you move one, move them too, in
   src/windows.tests, src/legibility.tests, src/layout.tests and test/any_print.py. */

/* A media query can't use var(), so the build fills this width in. The first line drops Tailwind's
   own fonts and sizes. */
@theme reference {
  --*: initial;
  --narrow-width: max(700px, 43.75em);
}

/* With none of these, the desk is beside the tower and the lobby runs below both. The tower has two
   steps of its own, in tower.css, which go by its own width and not the window's. */

/* The desk is slimmer, and the header has smaller print. */
@custom-variant medium (@media (width < max(1050px, 65.625em)));

/* A phone. The header's figures stack, and the lobby is lower and loses its counter. */
@custom-variant narrow (@media (width < --theme(--narrow-width)));

/* A narrow window that's tall, or too slim for two columns. The desk goes below the tower, and the
   review below the portrait. With a font of 16 pixels, its 480 has to be --upright-page-height,
   or a window that fitted side by side would have to scroll. */
@custom-variant upright (@media (width < max(560px, 35em)) or ((width < --theme(--narrow-width)) and (height >= max(480px, 30em))));

/* In a week the day squeezes the title, which still has to have room for a waiting digit. So the
   header closes its gaps just above `narrow`, and in the slimmest windows it takes two lines. */
@custom-variant tight-header (@media (--theme(--narrow-width) <= width < max(850px, 53.125em)));
@custom-variant two-line-header (@media (width < max(440px, 27.5em)));

/* As the window gets shorter, these four make room on the desk. First the memorandum closes up. */
@custom-variant short (@media (height < max(740px, 46.25em)));

/* The memorandum and the porter's report go into small print. */
@custom-variant small-print (@media (width < --theme(--narrow-width)) or (height < max(620px, 38.75em)));

/* The visitor's remark goes. With a font of 16 pixels, this is the same 560 as `cramped`. More of
   it is in em, so that with large print the remark goes before the form becomes a strip. */
@custom-variant no-remark (@media (height < calc(160px + 25em)));

/* The form is one strip, and the review closes up. Above this, there's room for the header, the
   lobby, the whole form and three lines of the memorandum. */
@custom-variant cramped (@media (width < --theme(--narrow-width)) or (height < max(560px, 320px + 15em)));

:root {
  --narrow-lobby-height: 108px;

  /* What a cramped desk needs besides its memorandum. In desk.css, that's 50px for the form's
     strip, 6px above it, and 6px of padding at each end. */
  --strip-height: 68px;

  /* The memorandum's share is fixed, so that a longer one doesn't move the floors. */
  --upright-desk-height: calc(var(--strip-height) + max(96px, 6rem));

  /* The report stands in for the desk and the lobby, so that no floor moves at night either. */
  --upright-report-height: calc(var(--upright-desk-height) + var(--narrow-lobby-height));

  /* A window that's shorter than its layout's page scrolls. Side by side, the px are for the lobby
     and the form's strip, and the rem for the header and three lines of the memorandum. A notice
     about saving needs more. */
  --wide-page-height: max(340px, 180px + 10rem);
  --narrow-page-height: calc(var(--narrow-lobby-height) + var(--strip-height) + max(114px, 7.125rem));
  --narrow-notice-height: max(38px, 2.375rem);

  /* Upright, what's left over from the desk and the lobby is for the header and the first three
     floors. */
  --upright-page-height: calc(var(--upright-report-height) + 64px + max(144px, 9rem));
}
