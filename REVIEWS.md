# Reviews

## January 8, 2027, of bffdd26

I drove the built page in Chromium with real key and mouse events, at desktop and phone sizes. I tried about 60 odd phones, amounts, dates and emails, names in other scripts, answers of up to 30,000 words, double clicks, Ctrl+Z and a Japanese keyboard's Enter. I also tried two tabs at once, a correction during a review, full storage, a saved pack cut short, killing the browser after a correction and after erasing, and printing to PDF. None of that broke the brief's three rules, or put one recipient's documents in another's packet. I didn't try another browser, a real phone or paper.

### Bugs, worst first

**1. Ctrl+Z joins the new answer to the old one, and saves that.**

- *Input:* In the signed sample, open Pay Authorization. Select the account number 00482913, press Backspace, type `9988 7766` and press Tab. Press Ctrl+Z three times.
- *Right answer:* 00482913, or at worst 99887766 still. Undo shouldn't give a number that she never typed. The same steps with `99887766`, which has no space, do bring back 00482913.
- *What it did:* The first two presses seemed to do nothing. The third saved **9988776600482913**, with no advice or doubt, though the marked changes do show it. I signed, and Payroll's download had that account number. Likewise the address `9 Elm St `, with a space at its end, became "9 Elm St418 Alder Street, Portland, OR 97214". The start date `2/1/2027` became "February 1, 2027January 11, 2027", which is at least refused.

**2. Looking at another tab changes an answer that she's partway through.**

- *Input:* Empty the home address in Offer Acceptance, and type `418 Alder ` with its space. Switch to another browser tab, as she might to look the address up. Come back, and type `Street`.
- *Right answer:* "418 Alder Street". That's what she typed, and she never moved to another blank.
- *What it did:* It saved **"418 AlderStreet"**, with no advice, and I could sign that. In Extra withholding, `12.`, a switch and `50` gave "$12.0050", where $12.50 is right.

**3. A Turkish name is refused when only its capitals differ.**

- *Input:* Give the legal name `IŞIK YILMAZ`, as an ID prints it. Review Offer Acceptance, and sign as `Işık Yılmaz`.
- *Right answer:* It signs. README.md says that a signature has to match "apart from capitals", and `ANNA WEISS` does sign for Anna Weiß.
- *What it did:* It refused, with "Type your whole legal name, IŞIK YILMAZ." It also refused `AYŞE YILDIZ` for Ayşe Yıldız, and `ipek kaya` for İpek Kaya. She can still sign by copying the capitals.

### For the owner to decide

I saw each of these. They follow README.md, or it's silent, but they could hurt someone.

- **A tab whose save once failed can give out an old account number.** With storage full, I changed the home workspace in one tab. I made room, and in a second tab changed the account number to 99887766 and signed. The first tab's packet for Payroll still had 00482913. Its warning says that its own changes aren't saved, but not that there's a newer pack. Such a tab also keeps her answers after another tab has erased everything. It never wrote over the other tab's work.
- **A slip of one key makes a made-up answer hers.** In the signed sample, type a digit in the account number and press Ctrl+Z. It's the made-up 00482913 again, and still signed, but its mark has gone. Were it the last mark, the Sample line would go too.
- **A Chinese mobile number is read as an American one.** The contact's phone `138 0013 8000` becomes "(380) 013-8000", with no doubt, although no American number has 0 after its area code.
- **A new manager is taken to hold the old one's copies.** Hand in the manager's packet, change the manager to Priya Raman, and sign again. Her packet is marked "Replaces the copy signed …", though she never had one, and nothing says that Tomas Lindqvist still holds his.
- **The manager's cover can lack two of the four details.** With the workplace "at the roastery", it has no start date or home address, though she has given and signed both. The ticket asks for all four. This is README.md's open question.
- **A very long legal name gets no file.** With 75 Thai letters, or 220 Latin ones, a packet's Download saved nothing on Linux. With 70, or 200, it worked.

### What's called proved

I put five slips into a copy, all at once, and `stet prove` still passed. They cut each cover detail to 20 bytes, counted a good answer as empty so that *Make up the rest* could write over it, moved the first payday by a day, gave every recipient Payroll's packet, and had Finished pack's Download skip its look for a newer pack. I didn't run the tests on that copy. README.md now says that those parts are only tested.

## January 8, 2027, a second look, of 782b33f

I drove the released page in Chromium, where the review above didn't look. I tried browser zoom, a phone on its side, five other languages and time zones, blocked storage, leaving the site and coming back after another tab's change, double taps over Erase's and the sample's question, Ctrl+Z inside a review, searching Answers, the marked changes for 16 small edits, printing in dark mode and just after handing in, and what erasing leaves in IndexedDB. I also played 900 random steps in two tabs, with Back, reload and Undo, and compared the counts, the reviews and 71 downloaded packets with a model of my own. None of that broke the brief's three rules, or a proved one. I didn't try another browser, a screen reader, the browser's translation, a real phone or paper, and I didn't retry the three bugs above, whose code hasn't changed.

### Bug

**4. Zoomed in, she's asked to sign wording that the review doesn't show.**

- *Input:* In a window of 1366 by 768, set the browser's zoom to 300%, as someone with poor sight might. That leaves the page 455 by 227. In the signed sample, open Offer Acceptance, type the home address `9 Elm St`, and press *Review and sign*.
- *Right answer:* She can scroll through the wording and its marked changes. SPEC.md has her review each document, and has the page show which signed wording changed.
- *What it did:* The name field and its buttons covered all but 6 pixels of the review, however far I scrolled, so **not one line could be read**. It still said "You're signing as Maya Okafor, for exactly the words above", and it signed. At 400% in a window of 1920 by 1080, there was room for one line. A page of 546 by 260, which is about 250% in the smaller window, was usable.
- At that 300%, Tab also put the legal name, start date and manager blanks almost wholly behind the top bar.

### For the owner to decide

I saw each of these. They follow README.md, or it's silent, but they could hurt someone.

- **Payroll can be "Up to date" while it has an old account number.** Download its packet, as if to email it, and don't yet press *I've handed this in*. Change the account number to 99887766, sign, and press Print, but print nothing. (I stood in for canceling with a print call that did nothing.) Now press *I've handed this in*. Payroll is "Up to date", though the only file has 00482913. The button doesn't say when its packet was made, or that there were two. The second cover also marks every document "New", so had both gone out, neither would say that it replaces the other.
- **A signed form can go out with made-up answers and no sign of that.** Type the name Ana Li, press *Make up the rest*, and sign. With print styles, as for the browser's own Print, Tax Withholding's screen has her signature under the made-up Social Security number and $25.00 of withholding, with no mark or Sample line. In a packet only the cover says Sample, so a form that's filed by itself doesn't.
- **A recipient that holds a sample is never asked for the real one.** Hand in Payroll's packet from the signed sample, and then *Keep* every made-up answer. Payroll stays "Up to date", though its only cover says "Sample: contains made-up answers".
- **Last year's start date raises no doubt.** `1/11/2026`, an easy slip in January, signs and finishes the pack with a first payday of January 20, 2026. The years 1927 and 2072 aren't questioned either.
- **A download and a printout give one signature two times.** In Portland's time zone, a printed copy says "Signed Jan 8, 2027, 5:43 AM", with no zone. A later download says that it replaces the copy signed "at 13:43 UTC", which matches nothing on that paper.
- **Some phone numbers that can't be dialed are accepted,** with no doubt. `+0044 20 7946 0958` becomes "+00442079460958", though no country code begins with 0. `+44 020 7946 0958` keeps the 0 that would be refused in parentheses.
- **A name that looks right can be refused.** A legal name that's pasted with a non-breaking hyphen (U+2011) can't be signed as `Mary-Jane Li`, and the refusal asks for what looks like the same name. `Sean O´Brien`, with the accent key that some use for an apostrophe, doesn't sign for Sean O'Brien, and nor does the full-width ＇. README.md says that the kind of apostrophe doesn't matter.
