<meta charset="utf-8">
<meta name="viewport" content="width=device-width, initial-scale=1">
<style>
  body { margin: 0; color: #1c1917; font: 17px / 1.6 Charter, Georgia, serif; overflow-wrap: anywhere }
  article { max-width: 40rem; margin: 2rem auto; background: white }
  article + article { break-before: page }
  header, h3 { font: 600 11px system-ui, sans-serif; letter-spacing: 0.1em; text-transform: uppercase }
  header { color: #2a349c }
  h1, h2 { padding-bottom: 0.75rem; border-bottom: 3px double #d8d0c0; font-size: 2rem; line-height: 1.2 }
  h3 { margin: 1.5rem 0 0.25rem; color: #6b645b }
  p { margin: 0 }
  .sample { color: #ad3d12; font: 600 1rem system-ui, sans-serif }
  .recipient { margin-top: 1rem; font-size: 1.25rem; font-weight: 600 }
  :is(.sample, .recipient) + .detail { margin-top: 1rem }
  .signature { margin-top: 2.5rem; border-bottom: 1px solid; color: #2a349c; font-size: 2rem; font-style: italic }

  @media screen {
    body { background: #f1ece2 }
    article { padding: 3rem min(3rem, 5vw); box-shadow: 0 2px 8px #0002 }
  }
</style>
