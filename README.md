# New Hire Paperwork Pack

On her first day, a new employee faces eight documents that keep asking the same things. This page asks her each fact once, and fills it in wherever it's needed. She signs each document by typing her name, and hands in a packet each to Payroll, HR and her manager. If she corrects an answer later, the page shows which signed wording changed, asks for just those signatures again, and says whose copies are out of date.

It's a web page with no server, written in Stet, whose pages are experimental. The employer and its documents are made up, and aren't legal forms.

## How to run it

    stet run --watch                  # serves it at http://127.0.0.1:8080
    stet prove --thorough             # proves the claims
    stet test --thorough --scripts    # runs the tests, some of which need Chromium
    stet release                      # writes the site to site/dist

## An example

1. Open the page and press *Try a signed sample*. The top bar says "8 of 8 signed".
2. Change the workplace to "from home". The top bar says "5 of 7 signed, 2 to sign again", since Roastery Safety Rules no longer applies and two documents now read differently.
3. Press *See what changed*. It lists Offer Acceptance and Remote Work Agreement.
4. Press *Review and sign* on each, type `Maya Okafor` and press Enter. The top bar says "7 of 7 signed".
5. Go to *Hand in*, and press *Download* under Manager. The file has a cover and one signed copy. The cover's lines include "Sample: contains made-up answers", "Workplace: from home" and "Remote Work Agreement: New".

## What is proved, and what is only tested

Each of the [rules that must always hold](#rules-that-must-always-hold) is proved, and a sentence in italics says where its proof stops. The [other rules](#other-rules) have no proofs of their own. A proof says nothing about a step that crashes or never ends. No rule rests on a check at run time. The compiler also checks that no code makes a request or loads an address, and that only a finished pack or a packet can be offered as a file. It doesn't check where links lead.

Four jobs around those rules are only tested, so a slip in one could still reach her:

- **Reading an answer** turns her keystrokes into an answer, and decides whether it's empty, whether it's accepted and how it's spelled.
- **The documents' text** decides what each clause says, which facts it has blanks for, and which clause each pay method brings.
- **Screens and buttons** draw and print everything, including the changed wording, the margin's quotes and the counts. Each button has to act on the right blank, document or recipient, which includes signing the wording that the review shows, and giving a recipient its own packet.
- **Saving** keeps the pack in the browser, shares it between tabs and finds the newest one.

The tests also check these things, which no proof does:

- The wording hasn't changed under saved signatures.
- All eight documents say the same when open, in miniature, in review, in the finished pack, with print styles and in the download.
- A plain model of all 27 facts agrees with the rules on generated steps, and with the page in three tabs at once. That includes packets and handing in, though a cover's details are compared with the rules alone. The three rules of SPEC.md hold after each step of random use.
- Undo and redo never mix two texts in a blank, on random sessions of keys in Chromium, and looking away changes nothing. The tests imitate a switch of tabs, and a real one was only tried by hand.
- On pages down to 320 by 200, a review opens at its top, she can read all of it and sign, and the top bar covers no blank that she tabs to. The page fits a phone, the note along the bottom doesn't cover the focus, and a blank shows the whole of a long answer.
- The right answers raise doubts, which show in the right places and are never printed or downloaded.
- Print prints, and downloads nothing. That test has a fake printer, and the real one is proved to ask the browser.
- The page copes with full storage, erasing and a tab that missed another's change.

No test covers page breaks, dark mode or the downloaded file's styles, which were only tried by hand. The page has only been tried in Chromium.

## Rules that must always hold

### Answers and documents

- **A shared fact reads the same in every document.** The wording that she signs is exactly the document's title and clauses, in order, with that one reading in each blank. A clause is only left out if its condition isn't met, and a full stop just when it would follow an answer's own. Answering one fact changes no other.
- **Only her role and workplace decide which documents apply.** Four always do, and each of the others applies until an answer rules it out. Which answers do that is proved too.
- **A count that's accepted is spelled as a number from 0 to 99.** *It's only tested that it's the number she typed, that each of those is accepted, and that Dependents is read as a count.*
- **The first payday that's worked out is a 5th or a 20th after the start date.** *It's only tested that it's the right one, that Pay Authorization gives it, and that the review date and the pay are right.*

### Signatures

- **A signature stands exactly when the wording that she signed is the document's wording now,** letter for letter. So a correction withdraws just the signatures whose wording it changes, and never touches a document that doesn't use the fact. *It's only tested that giving a missing answer withdraws nothing.*
- **No document can be signed until it's filled in.** Each blank has an accepted answer, and nothing that the page works out is still an empty line. She has also given her name, and whatever decides that the document applies or chooses its clauses.
- **Signing succeeds exactly when** the document applies, it's filled in, its wording is current, no signature already stands, and the name matches. It changes no answer, and no other signature. A refusal gives a true reason.
- **Only her whole legal name matches,** once both names are evened out in the same way. *It's only tested that this evens out just the differences that are listed under [Signing](#signing).*
- **A document that applies and was never signed is ready exactly when it's filled in,** and she can then always sign it. Otherwise it lists something to fill in. *Which answers it lists is only tested.*

### The finished pack and the packets

- **The pack is complete exactly when every document that applies has a standing signature.** It then has those documents and no others, each signed as it now reads.
- **A packet is ready exactly when** she has given her legal name, each of the recipient's documents that apply has a standing signature, and the recipient needs or holds something. The rest of the pack needn't be complete.
- **A packet has just its recipient's documents that apply, each signed as it now reads.** Its cover adds only her legal name, the recipient, the details, the marks and whether it's a sample. Every document goes to someone, and Tax Withholding and Pay Authorization go to Payroll alone. *Who gets the other six is only tested.*
- **A cover's details are her start date, workplace, manager and home address,** as she last answered them, in their usual spelling. A cover has just those that have an accepted answer and a blank in one of its own documents, so each one's words are in a signed copy behind it. *It's only tested that each is written out once and whole, in order and with its label, and that a pack which was handed in before there were details is still up to date.*
- **A download has every signed copy whole,** with its title, each heading and paragraph in order, and the name that she signed with. It also has a line for each detail. *The times and the rest of the cover are only tested, and so is that the file says nothing else and that a browser shows it as the same text.*
- **Download and Print give nothing out unless they've just checked that the pack is complete, or the packet ready.** A download is made from what was checked. *It's only tested that they check the newest saved pack.*

### What a recipient holds

- **A recipient is "Up to date" exactly when it holds something, and that's just its documents that apply, letter for letter.** Who signed and when don't count. One that holds anything else is "Out of date", and which documents differ is proved too. One that holds nothing has "Nothing to hand in" if none of its documents applies, and is otherwise "Not handed in". *Finding a document among the copies that are held is only tested.*
- **A cover marks each document by the wording that the recipient holds.** The mark is "New", "Unchanged", "Replaces the copy signed" with that copy's time, or "No longer applies", so a packet may be only a cover. *How the marks are written is only tested.*
- **Handing in records just the copies that she last downloaded or printed for that recipient,** as they were then. Downloading or printing hands nothing in, and Finished pack's buttons never count as taking out a packet. Undo, straight afterward, puts the record back as it was, and it can't undo a later handing in. *It's only tested that the packet which went out is the one that's noted.*
- **Handing in changes no answer or signature, and makes no signature stand.** Nor does answering or signing change what was handed in.

### Made-up answers, and erasing

- **Making up the rest fills just the empty blanks that her pack asks for,** counting those that a made-up role, workplace or pay method brings. It flags those answers as made up, and no others. Its Undo empties just those that are still flagged. *It's only tested that Undo is given the answers that the button filled, and that it goes once another tab changes the pack.*
- **A made-up answer only becomes hers when she edits it, even to the same text, or keeps it.** Either takes off that one flag. Keeping changes no answer, and withdraws no signature. *It's only tested that the signed sample's answers are all flagged.*
- **The made-up answers that are listed for a review are exactly those that its document uses.**
- **A finished pack or a packet is a sample exactly when it uses a made-up answer,** whether in a blank, for something that's worked out, or as the name on its cover. Its download then says so. *It's only tested that no other download does.*
- **Erasing the pack, or replacing it with the sample, waits for her yes,** unless the browser holds nothing. The only other things that write to storage are answering, keeping an answer, signing, making up the rest, undoing that, and saving what she takes out or hands in. *It's only tested that an empty browser is recognized, and that those other things keep the rest of the pack.*

## Other rules

### Typing

- She can answer in any document, or under Answers. Enter skips to the next empty blank, even with Shift held. A long answer wraps but never holds a line break, so a pasted one becomes a space.
- A blank is respelled, and gets any advice, when she moves on within the page. While she's in another tab or window it keeps just what she typed, and her place in it, unless she changes that answer there.
- Undo and redo only bring back a text that the blank has held. They work while she types, but may not reach back past a respelling or another tab's change.
- Screens and documents are links, which Back and a second tab can follow. An address such as `?open=tax&blank=dependents` puts the focus in that blank, or on the title if the document has no such blank.

### Reading an answer

- Each answer has one spelling, so changing `5035550142` to `(503) 555-0142` withdraws nothing. But an accent that's typed another way is a change of wording, though it looks the same.
- Dates are read with the month first. Any of st, nd, rd and th may follow any day, as in "11st".
- No area code begins with 0 or 1. A number abroad is refused if it has a 0 in parentheses, since only some countries dial that.
- An amount has at most two digits after its point. It may begin at its point, or have a space after its dollar sign.
- An answer keeps its own full stop, so "Tom Lind Jr" and "Tom Lind Jr." give the same wording at the end of a sentence. A file's name keeps both stops, as in "… Jr..html".
- A control character reads as a space. Invisible ones are dropped, apart from the joiners and selectors that shape letters in scripts such as Persian.
- Pay Authorization asks for the start date on a line under its first payday. That line isn't signed, printed or counted in the pack's total of blanks.
- A start date so late in 9999 that a review date or payday can't be worked out is questioned, and is still to fill in wherever that leaves an empty line.
- An answer that looks wrong beside another, such as a license that expires before the start date, raises a doubt, which holds nothing up and never goes out. It shows beside its blank, and in the review of each document that asks for the answer. It also shows once on Finished pack and under each recipient of such a document, where it leads to the blank in the first document that asks.

### Signing

- A typed name may differ from her legal name in capitals, extra spaces, invisible characters, the way that accents were typed, and the kind of apostrophe or hyphen. The apostrophes are ', ‘, ’, ʻ, ʼ, ´, the backtick and the full-width ＇. The hyphens are the plain one, U+2010, U+2011 and the en dash. The letters i, ı, I and İ count as one so that Turkish capitals match, which also lets "Işik" sign for "Işık". Other accents still count. The documents and the signature keep each name as she typed it.
- If the signed wording comes back, as when a slip is typed back, the signature stands again, with its old time. Only a document's latest signature is kept, so an earlier one never returns.
- A saved signature is judged only by its wording. One over an empty payday stands until the payday is filled in, and one over two full stops is asked for again. One over an answer that's now refused is withdrawn, unless she typed it just as it was spelled, as in `(041) 234-5678` or `100` dependents.
- She can sign over made-up answers. Their flags aren't signed or printed.
- On a page that's 416 pixels tall or less, the top bar scrolls away, and a review opens on its wording, with the name field at its end. On a taller one, both stay in view.

### Covers and handing in

| Recipient | Its documents, where they apply |
|-|-|
| Payroll | Offer Acceptance, Tax Withholding, Pay Authorization |
| HR | Offer Acceptance, Emergency Contact Form, Confidentiality Agreement, Vehicle Use Agreement |
| Manager | Roastery Safety Rules, Remote Work Agreement |

- A cover comes before the signed copies. On screen, in a download and in print, a sample's cover says "Sample: contains made-up answers". Just above its list of documents come the lines "Start date", "Workplace", "Manager" and "Home address", in that order. A long one wraps, and one with nothing to show is left out. Offer Acceptance and Remote Work Agreement each give all four, but Roastery Safety Rules gives only the workplace and manager.
- The details aren't signed or recorded, so they withdraw no signature, hold up no packet and put no recipient out of date.
- Download and Print go by the newest saved pack, and work even when storage is full. If nothing can go out, the screen shows what's left to sign. A tab whose own answers or signatures can't be saved gives the pack that it shows, which may be her only copy.
- The browser's own Print command prints whatever is on the screen, and records nothing. After a packet's Print, it prints that packet until she next presses something in the page.
- Downloading or printing a packet, in any tab, offers *I've handed this in*. The offer stays until it's pressed, even if the recipient has come to need nothing. The time that's shown is when she pressed it.
- Undo is for the latest handing in. It goes after ten seconds, or once the pack is replaced or another tab changes it. If she has taken out another packet meanwhile, that one stays on offer.

### Saving

- The pack is saved in this browser, unencrypted, until she erases it from the first screen. Nothing is sent anywhere. While a change can't be saved, the page says so, and the browser asks before it's closed.
- Answers that are no longer needed stay saved, with their flags, so she's never asked twice. So does the signature of a document that's set aside. Answers that were saved before there were flags count as hers.
- The record of what she handed in is saved with the pack, and goes when that's erased or replaced. It keeps whole copies, so a corrected answer stays in the browser for as long as a recipient holds it or it's on offer.
- A record that storage has no room for waits in its tab, with the usual warning, and is saved at a later change if there's room by then. Meanwhile that tab still follows the saved answers and signatures, and other tabs see the earlier record. It's dropped if another tab saves a record for that recipient, or if the saved pack no longer has any signature that it had.

## Known limits

- A tab whose save failed can give out an older pack, and keeps her answers after another tab erases them.
- A canceled Print counts as the last packet taken out, since the page can't tell that it was canceled.
- Only a cover says Sample, and a recipient that holds a sample can stay up to date.
- A foreign number with no + can be read as American, and some that can't be dialed are accepted.
- A new manager is taken to hold the old one's copies.
- A start date in the wrong year raises no doubt.
- A printout gives local times, and a download gives UTC.
- A very long legal name can make a file name that's too long to save.
- A signature isn't cryptographic, and its time is the device's. Whoever can edit the browser's storage or a downloaded file can forge one.
- A toast may lie over the foot of a review until it goes or is dismissed.
- In a browser without CSS's `field-sizing`, a long answer would scroll inside its blank.

## The code

The code is under site/src. It uses Stet's look, icons, dialog, toasts, extra/diff_view and extra/data_table.

- **rules/** has the rules and their claims, with no vars or views. Start at pack.stet, for answering and signing, and documents.stet, whose wording is in texts.stet. The finished pack is made in finished.stet, and a packet in packet.stet. Both get their signed copies and their cover's details from bundle.stet. What a recipient holds is in record.stet, and verdict.stet says whether that's up to date.
- **state.stet** holds the saved pack, and its part state_records.stet saves what she hands in. app.stet has the claims about what the whole page may save and give out.
- **views/** draws the pack. typing.stet decides what a blank shows as she types.
- **The page tests** share steps.tests, and reach storage through stored.tests. walkthroughs.tests runs the example above. rules/agreement.tests compares the rules with the model in rules/model.tests.

rules/golden/saved_pack.json is a signed pack that has to go on standing, and rules/texts.tests holds the phrases that it lacks. Edit those only if people really should sign again. Keep each spec function and the model apart from the code that it checks, however alike they look.

Each of these words has one meaning. A signature *stands*, a document has a *status*, and a recipient has a *verdict*. A made-up answer has a *flag*, and a document on a cover has a *mark*.
