@import "stet/look";

@palette { color: #3b3f9e; gray: warm }

:root {
  --radius: 0.5rem;
  --font-heading: "Iowan Old Style", Charter, "Palatino Linotype", Georgia, "Liberation Serif", serif;

  --gutter: clamp(0.75rem, 2vw, 1.5rem);
  --desk: light-dark(#f1ece2, #17161a);
  --paper: light-dark(#fffefa, #242329);
  --rule: light-dark(#e2dbcd, #3b3941);
  --ink: light-dark(#2a349c, #b4bcff);
  --ink-wash: light-dark(#eceefc, #30325a);
  --highlighter: light-dark(#fdf0b4, #4b4220);
  --signed: light-dark(#1d6f47, #7ed3a4);
  --withdrawn: light-dark(#ad3d12, #ffab85);
  --withdrawn-wash: light-dark(#fdeee4, #3d2920);
  --paper-shadow: 0 1px 2px #2b1d0a1f, 0 10px 28px -12px #2b1d0a47;
}

html, body { background: var(--desk) }

/* Whatever takes the focus is scrolled clear of a document's note, which may run along the bottom. */
html { scroll-padding-block: 0.5rem 6rem }

/* The top bar and a review's form are pinned in view, except on a short page, which has no room to
   spare. Other style sheets go by these variables. The only other place that has this height is
   `short_page` in src/views/review.stet, since a script can't share a media query with CSS. */
:root { --pinned-position: static; --pinned-text-height: none; --pinned-text-overflow: visible }

@media (height > 26rem) {
  :root { --pinned-position: sticky; --pinned-text-height: 20dvh; --pinned-text-overflow: auto }

  /* Whatever takes the focus is scrolled clear of the top bar too. */
  html { scroll-padding-top: 8rem }
}

/* Evening out a paragraph's lines would move its blanks about while she types. */
p { text-wrap: wrap }

:is(button, .button):not(.primary, .danger, .ghost, .link, th *, .toast *) {
  background: var(--paper);
  color: var(--foreground);
  box-shadow: inset 0 0 0 1px color-mix(in srgb, var(--foreground) 22%, transparent);
}

:is(button, .button):not(.primary, .danger, .ghost, .link, th *, .toast *, :disabled):hover {
  background: var(--ink-wash);
}

h1, h2 { font-family: var(--font-heading); font-weight: 600 }

/* A heading only takes the focus so that a screen reader starts from it. */
[tabindex="-1"]:is(h1, h2):focus { outline: none }

.handwriting {
  color: var(--ink);
  font: italic 2rem / 1.3 "Snell Roundhand", "Segoe Script", "Dancing Script", Z003, var(--font-heading);
}

/* A screen that's read from top to bottom. */
.column {
  display: grid;
  grid-template-columns: minmax(0, 1fr);
  gap: 1.5rem;
  max-width: 54rem;
  margin-inline: auto;
  padding: clamp(1.25rem, 3vw, 2.5rem) var(--gutter) 4rem;
}

.column h1 { font-size: clamp(1.75rem, 4vw, 2.25rem); line-height: 1.15 }

@media print {
  :root { color-scheme: light; --desk: white; --paper: white; --paper-shadow: none }
  .screen-only { display: none !important }
}
