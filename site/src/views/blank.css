.blank {
  display: inline-block;
  field-sizing: content;
  appearance: none;
  width: auto;
  min-width: 1.5em;
  max-width: calc(100% - 0.5em);
  height: auto;
  min-height: 0;
  padding: 0 0.25em;
  border: 0;
  border-bottom: 1.5px solid color-mix(in srgb, var(--ink) 55%, transparent);
  border-radius: 3px 3px 0 0;
  background: var(--ink-wash);
  box-shadow: none;
  color: var(--ink);
  font: inherit;
  line-height: 1.5;
  vertical-align: baseline;
  scroll-margin-bottom: 2rem;
}

.blank:focus-visible { outline: 2px solid var(--ink); outline-offset: -1px }

textarea.blank {
  max-height: none;
  overflow-wrap: anywhere;
  resize: none;
  white-space: pre-wrap;
  /* A textarea stands on its bottom edge, so this lowers its last line to the sentence's. */
  vertical-align: -0.5em;
}

select.blank {
  height: 1.55em;
  padding-right: 1.2em;
  background-image: conic-gradient(from -45deg at bottom, currentColor 90deg, transparent 0);
  background-position: right 0.35em center;
  background-repeat: no-repeat;
  background-size: 0.5em 0.25em;
  cursor: pointer;
  text-overflow: ellipsis;
}

.blank.unanswered { background-color: var(--highlighter); border-color: #a8871a }

.blank::placeholder, select.unanswered { color: light-dark(#6f5a12, #e4d391); font-style: italic }

option { background: var(--paper); color: var(--foreground); font-style: normal }

.blank[aria-invalid="true"] {
  background: var(--withdrawn-wash);
  border-color: var(--withdrawn);
  color: var(--withdrawn);
}

.flagged {
  display: inline-flex;
  flex-direction: column;
  max-width: calc(100% - 0.5em);
  /* These keep the field on the sentence's line, so that just its flag hangs below. */
  margin-top: calc((1lh - 1.5em) / 2);
  vertical-align: top;
}

.flagged .blank { max-width: 100% }

.flag { padding-inline: 0.4em; color: var(--muted-foreground); font: 0.6875rem / 1.6 var(--font-sans) }
.flag button { font: inherit; scroll-margin-bottom: 2rem }

/* A float as wide as the paragraph goes under the blank's line, without breaking its sentence. */
.advice {
  float: left;
  width: 100%;
  color: var(--withdrawn);
  font: 0.8125rem / 1.5 var(--font-sans);
  white-space: normal;
}

.doubt { color: light-dark(#7a5c00, #e4d391) }
