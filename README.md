# New Hire Paperwork Pack

First-day paperwork that asks each fact once. It's a web page with no server, written in Stet, whose pages are experimental. The employer and its eight documents are made up, and aren't legal forms.

1. **Fill in** the blanks of any document, or all of them under Answers. Each answer appears wherever else it's needed, and your role and workplace decide which documents apply. Enter skips to the next empty blank.
2. **Review and sign** each document by typing your legal name.
3. **Correct** anything. The page marks the signed wording that changed, and asks for just those signatures again.
4. **Download or print** the finished pack.

To see a correction at once, press *Try a signed sample* and change the workplace.

    stet run --watch                  # serves it at http://127.0.0.1:8080
    stet prove --thorough             # proves the claims
    stet test --thorough --scripts    # runs the tests, a few of which need Chromium
    stet release                      # writes the site to site/dist

## The rules

### What's proved

- **A shared fact reads the same in every document.** A fact has one answer, and every clause with a blank for it contains the same reading of that. Answering one fact changes no other.
- **A signature stands only while its text is unchanged, letter for letter.** It keeps the wording that it was given for, and stands exactly when that equals the document's wording now.
- **A correction withdraws only the signatures that it affects,** which are those whose wording it changes. It never touches a document that doesn't use the fact.
- **The pack is complete exactly when every document that applies has a standing signature.** It then has those documents and no others, each in wording that's both signed and current.
- **No document can be signed until it's filled in.** Each of its blanks has an answer that can be read, and nothing that the page works out, such as the first payday, is still an empty line. That it also asks for whatever chooses its clauses, such as the pay method, is only tested.
- **Signing succeeds exactly when** the document applies, it's filled in, the wording being signed is current, no signature already stands, and the name matches. It changes no answer, and no other signature.
- **Only the role and the workplace decide which documents apply,** and four always do.

### What's only tested

- Which answers are accepted, how they're spelled, and which typed names count as a match.
- Which documents each role and workplace call for, which blanks they have, how their wording is put together from clauses, and the pay and dates that are worked out from the answers.
- That giving a missing answer withdraws no signature, which answers a document lists as missing, and which documents an answer lists.
- All that's drawn, including the marked changes and the counts, and that the review signs the wording it shows.
- The downloaded file, saving, erasing, two tabs at once, fitting a phone, and that a blank shows the whole of a long answer.

Printing and dark mode were only looked at. Chromium is the only browser that the page was tried in. In one without CSS's `field-sizing`, a long answer would scroll inside its blank.

## Decisions where the brief is silent

- If the signed wording comes back, as when a slip is typed back, the signature stands again. Only a document's latest signature is kept, so an earlier one never returns.
- Each answer has one spelling. `5035550142` and `(503) 555-0142` give the same text, so swapping them withdraws nothing. Dates are read with the month first, and no area code begins with 1.
- A long answer wraps, but never holds a line break. Enter goes on even with Shift held, and a pasted line break becomes a space. A pasted NUL character reads as a space too, since the downloaded file couldn't hold it.
- A typed signature has to match the legal name, apart from capitals, extra spaces and the kind of apostrophe.
- A document applies until an answer rules it out. One that's set aside keeps its answers and signature, in case it's needed again.
- Pay Authorization asks for the start date on a line under its first payday. That line is no part of the wording, so it isn't signed, printed or counted in the pack's total of blanks.
- A start date so late in 9999 that a review date or payday can't be worked out is questioned, and counts as still to fill in wherever that leaves an empty line.
- A saved signature is judged only by its wording, so one over an empty payday stands until the payday is filled in.
- An answer that looks wrong beside another, such as a license that expires before the start date, is questioned but can still be signed.
- The pack is saved in this browser, unencrypted, until it's erased from the first screen. Nothing is sent anywhere. A signature isn't cryptographic, and its time is the device's, so whoever can edit the browser's storage or the downloaded file can forge one.

## The code

site/src/rules has the rules and their claims, with no vars or views. Start at pack.stet and finished.stet. The documents' wording is in texts.stet. site/src/state.stet holds the saved pack, and site/src/views draws it.

The page uses Stet's look, icons, dialog, toasts, extra/diff_view and extra/data_table. It leaves these parts, which might have fit:

- **tabs,** since screens and documents are links, which Back and a second browser tab can follow.
- **menus and combobox,** since no choice has over six options, and a plain select fits inside a sentence.
- **tooltips,** since a hint has to stay while she types, and a tooltip goes at the first key.
- **shortcuts and extra/panes,** since Enter is the only key that it adds, and the columns don't need resizing.
