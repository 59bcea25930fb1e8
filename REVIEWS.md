# Reviews

## 9 January 2027, of b0d8bbb

I read the spec, the ticket and the code, and tried the built page in Chromium. I found two bugs, and no wrong score, route, quote or mark.

### Bugs, worst first

**1. If the browser crashes just after a document is kept back, the letter quotes it again, with no warning.**

- **Input:** in a newly started Chromium, choose "Explore an example" and wait 8 seconds. Under Evidence, correct "Care diary", tick "Keep back from the appeal" and save. The letter no longer has the diary. Wait 30 seconds, kill the browser with SIGKILL, start it on the same profile, and go to Appeal.
- **Right answer:** the diary is still kept back. The ticket says that the box is saved with the document, and that the letter never quotes one that's kept back. The page had shown it as saved.
- **What it did:** the case opened as usual, but the letter had the diary again, and the reminder "You’ve kept back 1 document" was gone. Nothing said that a change was lost.
- **Other changes go the same way.** A document that was added 20 seconds before the kill was gone, though README.md says that only a confirmed removal loses one. A case that was closed and erased 20 seconds before was open again.
- **The window is short.** In a new browser, the tick was lost after 30 seconds and kept after 70. In one that had been open for 3 minutes, it was lost after 2 seconds and kept after 10. An ordinary quit lost nothing.

**2. An author's name in a right-to-left script splits the document's date in the letter.** This one is minor.

- **Input:** in the example, change the author of "Rheumatology clinic letter" to `أحمد حسن`, and look at "Evidence relied on".
- **Right answer:** the title, the name, and then "14 September 2026" in one piece, since that's how a tribunal identifies the exhibit.
- **What it did:** from left to right, the line has the title, "14", the name, and then "September 2026".

### For the owner to decide

README.md names most of these gaps. I tried each, and each could hurt a claimant.

1. **A tab that still runs the last release unticks the box for good.** With fca9b0f open in one tab, I kept the diary back in another. The old tab still quoted it. After one keystroke in the old tab's name field, the new tab quoted it too, and had no reminder of it. README.md said only that an old release ignores the tick.
2. **Keeping one document back can send a milder one that nobody chose.** With Cooking claimed at (e), I ticked the fallback (d), which the clinic letter backs, and then kept that letter back. The appeal began to quote a diary entry that fits (c), "Mum only needs reminding to cook", without asking.
3. **A kept-back document can still get out.** A diary entry that began "As the Home visit report says" stayed in the letter while that report was kept back, with no warning. The file from "Save a copy" has the report's words too.
4. **"Fallbacks could secure the lower rate" can depend on points that are at risk.** I awarded Walking (b), Using stairs (a) and Making journeys (b), with accounts of (b), (e) and (a), and a fallback of (d) for the stairs. The reminder said "secure". Once the fallback was ticked, Routes said "Without the points at risk: 7 points, no award".
5. **A case that's been closed and erased can still be read on the disk.** After an ordinary quit, the claimant's name was still in the Local Storage log in Chromium's profile. That matters on a shared computer.
6. **Two tabs undo each other's corrections.** One changed a quote from 40 metres to 15. The other then saved a new page number, and the quote was 40 metres again.
7. **One click on Clear or Clear answers erases a part's points or an activity's account,** with no question and no undo.
8. **An unticked dispute stays out when it grows.** Taking medicines went from +1 to +5, and the only sign in the reminders was "You’ve left out 1 dispute".
9. **A single blank title makes a whole file unreadable,** and the message doesn't say what to mend.
10. **"No document yet backs the account" is also said when one does, but is kept back.** That's README.md's open question.

### What held

- **300 generated cases agreed with a model of my own,** written from README.md's rules and the points table. I compared routes and their notes, totals, pounds, fallbacks, marks, quotes and exhibit numbers. Each case arrived as another tab's change, with five screens open.
- **Doing things twice, and changing them:** double clicks at four window sizes, 350 random clicks compared with a reload, retyped and half-typed dates, and Back from a dialog.
- **Keeping back:** from a second tab, with a dialog open, and with the letter in the browser's Back cache. A full storage is reported.
- **Files:** saving, erasing and reopening gave the same case and letter, with markup, emoji and line breaks in the text. Files that were empty, cut short or doubled were refused, and so were a repeated id and 8 bad days. One with a byte order mark opened.
- **Printing** in dark mode gives dark text, and a toast isn't printed.
- **With 100 documents and 2,000 statements,** each step opened in under 0.7 seconds (one run each).

## 9 January 2027, second review, of 629a77a

I looked where the review above didn't: Findings and the contradictions, the all-clear, printed pages, touch, and browsers with unusual settings. I tried the built page in Chromium, and found three bugs. The code hasn't changed since that review, so its two are still open.

Unless an input says otherwise, every activity is awarded (a) with an account of (a) every day, and the name, the reference and a recent date are given.

### Bugs, worst first

**1. The page says that nothing conflicts when statements tell of a risk of harm and the account doesn't, even where that decides the award.**

- **Input:** Cooking is awarded (b), with (d) every day, and a GP's letter backs that. Washing is awarded (b), with good days of (b) and 3 bad days of (e). Leave the account's "On a bad day, trying this alone would risk harm" unticked, as it starts. Add two statements that fit Washing (e) on bad days, each with "Says that trying alone would risk harm" ticked: the GP's "Must never wash alone in a flare", and the claimant's own "I would fall".
- **Right answer:** the adviser is told that the statements and the account differ about the risk. SPEC.md says that the form finds contradictions. If the unticked box means no, the claimant contradicts herself, and if it's unanswered, something is missing. Either way the all-clear is false.
- **What it did:** Findings had "No contradictions", and Washing was "Agreed". Routes had "No route to the lower rate", with "the account reaches 7 at most". Appeal had "Nothing is missing, and nothing conflicts." Ticking the account's box gave a fully backed route to the lower rate, which is £70 a week.

**2. Findings says "Can’t raise the award" of a dispute that the letter's alternative needs for the award.**

- **Input:** Cooking is awarded (b), with (e) every day. Washing is awarded (d), and its account agrees. Taking medicines is awarded (a), with (b) every day. A GP's letter has two statements about most days, which fit Cooking (d) and Taking medicines (b). On Routes, tick "Also argue Cooking (d), +3".
- **Right answer:** Taking medicines isn't ruled out. SPEC.md says that the form finds which disputed findings could change the award. If the tribunal accepts the fallback, this dispute makes the difference between 9 points and 10, which is £70 a week.
- **What it did:** Findings said that Taking medicines "Can’t raise the award", while the letter counted it to reach "In the alternative… 10 points, which means the lower rate". I followed Findings, and pressed "Argue only this" on the only route, Cooking. The alternative fell to "9 points, which would not change the award". Routes showed the lower total, but the only new reminder was "You’ve left out 1 dispute".

**3. An Arabic quote that has an English word in it is shown out of order in the letter.** This one is minor, and is like the second bug of the review above.

- **Input:** in the example, correct the claimant's words on Cooking to `لا أستطيع الطبخ بعد Methotrexate لمدة يومين.` That's "I can't cook after Methotrexate for two days."
- **Right answer:** the words read in the order that they were said, since the letter gives them as her own.
- **What it did:** the two Arabic halves changed places. Read from the right, the letter on the screen has "for two days Methotrexate I can't cook after".

### For the owner to decide

1. **Two answers that are hard to square aren't flagged if the claim rests on a risk.** Walking had good days of (b) and 3 risky bad days of (e), "Cannot walk at all", with a document behind it. Using stairs was (a) every day. The letter claimed 12 points, and got the all-clear. With 4 bad days, it's a contradiction.
2. **The question before a removal can be out of date.** One tab asked "Remove “Spare”?" of a document with no statements. Another tab then moved a statement to it. The question stayed the same, and Remove took that statement too.
3. **A slip in a file that's mended by hand can send a kept-back document.** With `is_kept_back` misspelt, or set to `null`, the file opened without a word, and the document was no longer kept back. README.md tells advisers to mend some files by hand.
4. **A document's date can be in the future.** I typed 2062 for 2026, and the letter listed "3 June 2062" with no reminder.
5. **An appeal that can't change the award gets the all-clear,** as in bug 1. The letter does say "which would not change the award".

### What held

- **Findings' last column agreed with a model of my own in 200 generated cases,** which had all seven labels but no fallbacks. Sorting the table kept each row together.
- **Printing to PDF:** on A4 and US Letter, with a quote that's longer than a page, and with the Scheme open. With "Close this case?" open, the question is printed in place of the letter.
- **Typing:** in the middle of a name, with an input method, and with undo. Control characters and line breaks survive a reload. A document's date is refused if it's partial or impossible, or has a year of two or five digits.
- **Double taps** at four sizes, and slow double clicks, changed no answer. No step overflows at 320 pixels wide.
- **Browsers:** plain HTTP, a frozen tab, Back to a page whose case had been replaced, and site data that's blocked, or cleared while in use. An unreadable case is reported, and the next erasing removes its spare copy.
- **Files** in Windows-1252 or UTF-16, or with a repeated key or activity, were refused.
- **With 100 documents and 2,000 statements,** a keystroke took about 30 ms, and keeping a document back took 0.6 seconds (one run each).
