# New Hire Paperwork Pack

First-day paperwork that asks each fact once. It's a web page with no server, written in Stet, whose pages are experimental. The employer and its eight documents are made up, and aren't legal forms.

1. **Fill in** the blanks of any document, or all of them under Answers. Each answer appears wherever else it's needed, and your role and workplace decide which documents apply. Enter skips to the next empty blank.
2. **Review and sign** each document by typing your legal name.
3. **Correct** anything. The page marks the signed wording that changed, and asks for just those signatures again.
4. **Hand in** a packet each to Payroll, HR and your manager, with just their own documents. The page remembers what each holds, and says whose copies a correction has put out of date.
5. **Download or print** the finished pack, as your own copy.

To see a correction at once, press *Try a signed sample* and change the workplace.

    stet run --watch                  # serves it at http://127.0.0.1:8080
    stet prove --thorough             # proves the claims
    stet test --thorough --scripts    # runs the tests, a few of which need Chromium
    stet release                      # writes the site to site/dist

## The rules

### What's proved, and where each proof stops

The proofs cover the rules below. **These jobs around them are only tested,** so a slip in one could still reach her:

- **Reading an answer:** turning her keystrokes into an answer, and deciding whether it's empty, whether it's accepted and how it's spelled.
- **The documents' text:** what each clause says, which facts it has blanks for, and which clause each pay method brings.
- **Screens and buttons:** all that's drawn or printed, and that each button acts on the right blank, document or recipient. That includes signing the wording that the review shows, and giving a recipient its own packet.
- **Saving:** keeping the pack in the browser, sharing it between tabs, and finding the newest one.

#### Answers and documents

- **A shared fact reads the same in every document.** The wording that she signs is exactly the document's title and clauses, in order, with that one reading in each blank. A clause is only left out if its condition isn't met, and a full stop just when it would follow an answer's own. Answering one fact changes no other.
- **Only her role and workplace decide which documents apply.** Four always do, and the answers that rule out each of the others are proved too.
- **A count that's accepted is spelled as a number from 0 to 99.** *Only tested:* that it's the number she typed, that each of those is accepted, and that Dependents is read as a count.
- **The first payday is a 5th or a 20th after the start date.** That's proved of the date that's worked out. *Only tested:* that it's the right one of those, that Pay Authorization gives that date, and the review date and the pay.

#### Signing and correcting

- **A signature stands exactly when the wording that she signed is the document's wording now,** letter for letter.
- **A correction withdraws just the signatures whose wording it changes.** It never touches a document that doesn't use the fact. *Only tested:* that giving a missing answer withdraws nothing.
- **No document can be signed until it's filled in.** Each blank has an accepted answer, and nothing that the page works out, such as the first payday, is still an empty line. She has also given her name, and whatever decides that the document applies or chooses its clauses.
- **Signing succeeds exactly when** the document applies, it's filled in, its wording is current, no signature already stands, and the name matches. It changes no answer, and no other signature. A refusal gives a true reason.
- **Only her whole legal name matches.** Both names are first evened out in the same way, so that spacing, capitals, the dot of an i, the kind of apostrophe or hyphen, invisible characters and the way that accents were typed shouldn't matter. *Only tested:* that this evens out just those.
- **A document that applies and was never signed is ready exactly when it's filled in,** and she can then always sign it. Otherwise it lists something to fill in. *Only tested:* which answers it lists.

#### The finished pack and the packets

- **The pack is complete exactly when every document that applies has a standing signature.** It then has those documents and no others, each signed as it now reads.
- **A packet is ready exactly when** she has given her legal name, each of the recipient's documents that apply has a standing signature, and the recipient needs or holds something.
- **A packet has just its recipient's documents that apply, each signed as it now reads.** Besides those it has only what's on its cover: her legal name, the recipient, the details, the marks such as "New", and whether it's a sample. Tax Withholding and Pay Authorization go to Payroll alone, and every document goes to someone. *Only tested:* who gets the other six.
- **A detail on a cover is her latest answer, in its usual spelling.** A cover has just those of the four that she has answered and that one of its own documents has a blank for. Each one's words are in a signed copy behind that cover. *Only tested:* that each is written out once and whole, in order and with its label, and that a pack which was handed in before there were details is still up to date.
- **A download has every signed copy whole:** its title, each heading and paragraph in order, and the name that she signed with. It also has a line for each of the cover's details. *Only tested:* the times, the rest of the cover, that the file says nothing else, and that a browser shows it as the same text.
- **Download and Print give nothing out unless they've just checked that the pack is complete, or the packet ready.** A download is made from what was checked. *Only tested:* that they check the newest saved pack. A tab whose own answers or signatures can't be saved checks the pack that it shows, which may be older.

#### Handing in

- **A recipient is up to date exactly when it holds something, and that's just its documents that apply, letter for letter.** The rules below for "Nothing to hand in", "Not handed in" and "Out of date" are proved too, and so is which documents differ. *Only tested:* finding a document among the copies that are held.
- **A packet's marks follow from the wording that the recipient holds,** and "Replaces" has the time of that copy. *Only tested:* how the marks are written.
- **Handing in records just the copies that she last downloaded or printed for that recipient.** Downloading or printing hands nothing in, and Finished pack's buttons never count as taking a packet. Undo, straight afterward, puts the record back as it was, and it can't undo a later handing in. *Only tested:* that the packet which went out is the one that's noted.
- **Handing in changes no answer or signature, and makes no signature stand.** Nor does answering or signing change what was handed in.

#### Made-up answers, and erasing

- **Making up the rest fills just the empty blanks that her pack asks for,** counting those that a made-up role, workplace or pay method brings. It marks those answers as made up, and no others. Its Undo empties just those that are still marked. *Only tested:* that Undo is given the answers that the button filled, and that it goes once another tab changes the pack.
- **A made-up answer only becomes hers when it's edited or kept.** Either takes off that one mark. Keeping changes no answer, and withdraws no signature. *Only tested:* that the signed sample's answers are all marked.
- **The made-up answers that are listed for a review** are exactly those that its document uses.
- **A finished pack or a packet is a sample exactly when it uses a made-up answer:** in a blank, for something that's worked out, or on its cover. Its download then says so. *Only tested:* that no other download does.
- **Erasing the pack, or replacing it with the sample, waits for her yes,** unless the browser holds nothing. The only other things that write to storage are answering, keeping an answer, signing, making up the rest, undoing that, and saving what she takes out or hands in. *Only tested:* finding that the browser holds nothing, and that those other things keep the rest of the pack.

The compiler also checks that no code makes a request or loads an address, and that only a finished pack or a packet can be offered as a file. Where links lead isn't checked. A proof says nothing about a step that crashes or never ends. No rule rests on a check at run time.

### What else is only tested

- **That the wording hasn't changed under saved signatures.** site/src/rules/golden/saved_pack.json is a signed pack that has to go on standing, and texts.tests holds the phrases that it lacks. Edit those only if people really should sign again.
- **That a document says the same wherever it's drawn:** open, in miniature, in review, in the finished pack, with print styles and in the download, for all eight.
- **Whole sessions.** A plain model of all 27 facts is compared with the rules on generated steps, and with the page in three tabs at once. That includes packets and handing in. The covers' details are compared with the rules alone. The brief's three rules are also checked after each step of random use.
- **Typing:** that undo and redo never mix two texts in a blank, on drawn sessions of keys in Chromium, and that looking away changes nothing. The tests send the blur that a browser would, and a real switch of tabs was only tried by hand.
- **Small pages,** down to 320 by 200: that a review opens at its top, that she can scroll to every line of it and sign, and that the top bar covers no blank that she tabs to.
- **Doubts:** which answers raise one, where each is shown, and that none is printed or downloaded.
- **That Print prints, and downloads nothing.** The test has a fake printer, and the real one is proved to ask the browser.
- All else that's drawn, including the marked changes, the margin's quotes and the counts.
- Saving, full storage, a tab that missed another's change, erasing, fitting a phone, that the note along the bottom doesn't cover the focus, and that a blank shows the whole of a long answer.

No test covers page breaks, dark mode or the downloaded file's styles, which were only tried by hand. Chromium is the only browser that the page was tried in. In one without CSS's `field-sizing`, a long answer would scroll inside its blank.

## The details on a cover

Just above its list of documents, a cover has a line each for "Start date", "Workplace", "Manager" and "Home address", in that order, on screen, in a download and in print.

- A detail is her latest answer, in its usual spelling. A long one wraps. A line with nothing to show is left out, label and all.
- A packet shows no answer but her legal name and what its own documents now say, each under a standing signature. So a cover has just the details that a document behind it gives. Offer Acceptance gives all four, for the finished pack, Payroll and HR. The manager has all four with Remote Work Agreement, and only the workplace and manager with Roastery Safety Rules alone.
- The details are no part of any signed wording, and aren't in the record. They withdraw no signature, hold up no packet and put no recipient out of date.

## Handing in

| Recipient | Its documents, where they apply |
|-|-|
| Payroll | Offer Acceptance, Tax Withholding, Pay Authorization |
| HR | Offer Acceptance, Emergency Contact Form, Confidentiality Agreement, Vehicle Use Agreement |
| Manager | Roastery Safety Rules, Remote Work Agreement |

- A recipient's packet is a cover, and then the signed copy of each of its documents. It's ready once she has given her legal name and each of those has a standing signature, even if the pack isn't complete. It goes by the newest saved answers and signatures, and goes out even when storage is full.
- The cover names her and the recipient. It marks each document "New", "Unchanged", "Replaces the copy signed" with that copy's time, or "No longer applies", so a packet may be only a cover. It has the Sample line exactly when that packet uses a made-up answer, which may be just her name. Doubts show on the screen, and never go out.
- Downloading or printing a packet hands nothing in. It offers *I've handed this in*, which stays until it's pressed, and records the packet that was last downloaded or printed for that recipient, in any tab, as it was then. Finished pack's Download and Print record nothing.
- A recipient that holds nothing has "Nothing to hand in" if none of its documents applies, and is otherwise "Not handed in". One that holds something is "Up to date" if that's exactly its documents that apply, each in the current wording, and otherwise "Out of date". Only wording counts, and not who signed or when.
- The record is saved with the pack, and goes when that's erased or replaced.

## Decisions where the brief is silent

- If the exact signed wording comes back, as when a slip is typed back, the signature stands again, with its old time. Only a document's latest signature is kept, so an earlier one never returns.
- Each answer has one spelling. `5035550142` and `(503) 555-0142` give the same text, so swapping them withdraws nothing. Dates are read with the month first, no area code begins with 0 or 1, and an amount has at most two digits after its point. A number abroad is refused if it has a 0 in parentheses, since only some countries dial that.
- A day may have st, nd, rd or th after it, whichever it is. An amount may begin at its point, or have a space after its dollar sign. More than 99 dependents is refused.
- An answer keeps its own full stop, and a sentence that ends there adds no second one. So "Tom Lind Jr" and "Tom Lind Jr." give the same wording at the end of a sentence. A signature that was saved over two stops is asked for again.
- An accent that's typed another way in an answer is a change of wording, though it looks the same.
- A long answer wraps, but never holds a line break. Enter goes on even with Shift held, and a pasted line break becomes a space.
- A blank is respelled, and gets any advice, when she moves on within the page. While she's in another tab or window it keeps just what she typed, and her place in it, unless she changes that answer there.
- Undo and redo in a blank only bring back a text that it has held, and otherwise change nothing. They work while she types, but may not reach back past a respelling or another tab's change.
- Only what can be seen of an answer counts. A control character reads as a space, and invisible ones are dropped, apart from the joiners and selectors that shape letters in scripts such as Persian.
- A typed signature has to match the legal name, apart from capitals, extra spaces, invisible characters and the kind of apostrophe or hyphen. The apostrophes are ', ‘, ’, ʻ, ʼ, ´, the backtick and the full-width ＇. The hyphens are the plain one, U+2010, U+2011 and the en dash. The documents and the signature keep each name as she typed it.
- In a signature, i, ı, I and İ are one letter, so that Turkish capitals match. This also lets "Işik" sign for "Işık". Other accents still count.
- A document applies until an answer rules it out. One that's set aside keeps its answers and signature, in case it's needed again.
- Answers that are no longer needed, such as bank details once she chooses a paper check, stay saved until she erases the pack, so she's never asked twice.
- An answer from *Make up the rest* or the signed sample is marked at its blank until she edits it, even to the same text, or presses *Keep* there. It keeps its mark while it isn't needed. Answers that were saved before there were marks count as hers.
- On a page that's 416 pixels tall or less, as when she has zoomed in, the top bar scrolls away, and a review opens on its wording, with the name field at its end. On a taller one, both stay in view. A toast may lie over the foot of a review until it goes or is dismissed.
- A review names its document's made-up answers, and she can still sign. While a document that applies asks for one, the cover says "Sample: contains made-up answers". The marks themselves are no part of any wording, and aren't printed.
- Pay Authorization asks for the start date on a line under its first payday. That line is no part of the wording, so it isn't signed, printed or counted in the pack's total of blanks.
- A start date so late in 9999 that a review date or payday can't be worked out is questioned, and counts as still to fill in wherever that leaves an empty line.
- A saved signature is judged only by its wording, so one over an empty payday stands until the payday is filled in. One over an answer that's now refused is withdrawn, unless she typed it just as it was spelled, as in `(041) 234-5678` or `100` dependents. A cover never gives a refused answer as a detail.
- An answer that looks wrong beside another, such as a license that expires before the start date, is questioned but holds nothing up. The doubt shows beside its blank, in the review of each document that asks for that answer, and once on the Finished pack screen and under each recipient of such a document, where it leads to the blank in the first document that asks. It's never printed or downloaded.
- Download and Print go by the newest saved pack. If that isn't complete, or the packet isn't ready, nothing goes out, and the screen shows what's left to sign. A tab whose own answers or signatures can't be saved gives the pack that it shows, which may be her only copy. The browser's own Print command prints whatever is on the screen, and records nothing. After a packet's Print, it prints that packet until she next presses something in the page.
- The page can't tell whether printing was canceled, so it offers *I've handed this in* either way. That offer stays even if the recipient has since come to need nothing. The time that's shown is when she pressed it.
- Undo is for the latest handing in, and goes after ten seconds, or once the pack is replaced or another tab changes it. If she has taken out another packet meanwhile, that's the one that stays on offer.
- A record that storage has no room for is kept in its tab, with the usual warning, and is saved at a later change if there's room by then. Meanwhile that tab still follows the saved answers and signatures, and other tabs see the earlier record. It's dropped if another tab saves a record for that recipient, or if the saved pack no longer has any signature that it had, as when it's erased or replaced.
- The record keeps whole copies, so an answer that she has corrected stays in the browser for as long as a recipient holds it or it's on offer.
- The pack is saved in this browser, unencrypted, until it's erased from the first screen. While a change can't be saved, the page says so, and the browser asks before it's closed. Nothing is sent anywhere. A signature isn't cryptographic, and its time is the device's, so whoever can edit the browser's storage or the downloaded file can forge one.

## The code

site/src/rules has the rules and their claims, with no vars or views. Start at pack.stet and finished.stet, and for handing in at packet.stet and verdict.stet. A cover's details are in details.stet. The documents' wording is in texts.stet. site/src/state.stet holds the saved pack, and site/src/views draws it.

The page uses Stet's look, icons, dialog, toasts, extra/diff_view and extra/data_table. It leaves these parts, which might have fit:

- **tabs,** since screens and documents are links, which Back and a second browser tab can follow.
- **menus and combobox,** since no choice has over six options, and a plain select fits inside a sentence.
- **extra/data_table on Hand in,** since a recipient's documents are a short list like the cover's, with no columns to head or sort.
- **tooltips,** since a hint has to stay while she types, and a tooltip goes at the first key.
- **shortcuts and extra/panes,** since Enter is the only key that it adds, and the columns don't need resizing.
