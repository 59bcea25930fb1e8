# Reviews

## 9 January 2027, of b0d8bbb

I read the spec, the ticket and the code, and tried the built page in Chromium. I found two bugs, and no wrong score, route, quote or mark.

### Bugs, worst first

**1. If the browser crashes just after a document is kept back, the letter quotes it again, with no warning.**

- **Input:** in a newly started Chromium, choose "Explore an example" and wait 8 seconds. Under Evidence, correct "Care diary", tick "Keep back from the appeal" and save. The letter no longer has the diary. Wait 30 seconds, kill the browser with SIGKILL, start it on the same profile, and go to Appeal.
- **Right answer:** the diary is still kept back. The ticket says that the box is saved with the document, and that the letter never quotes one that's kept back. The page had shown it as saved.
- **What it did:** the case opened as usual, but the letter had the diary again, and the reminder "You’ve kept back 1 document" was gone. Nothing said that a change was lost.
- **Other changes go the same way.** A document that was added 20 seconds before the kill was gone, though README.md says that only a confirmed removal loses one. A case that was closed and erased 20 seconds before was open again.
- **The window is short.** In a new browser, the tick was lost after 30 seconds and kept after 70. In one that had been open for 3 minutes, it was lost after 2 seconds and kept after 10. An ordinary quit lost nothing.

**2. An author's name in a right-to-left script splits the document's date in the letter.** This one is minor.

- **Input:** in the example, change the author of "Rheumatology clinic letter" to `أحمد حسن`, and look at "Evidence relied on".
- **Right answer:** the title, the name, and then "14 September 2026" in one piece, since that's how a tribunal identifies the exhibit.
- **What it did:** from left to right, the line has the title, "14", the name, and then "September 2026".

### For the owner to decide

README.md names most of these gaps. I tried each, and each could hurt a claimant.

1. **A tab that still runs the last release unticks the box for good.** With fca9b0f open in one tab, I kept the diary back in another. The old tab still quoted it. After one keystroke in the old tab's name field, the new tab quoted it too, and had no reminder of it. README.md said only that an old release ignores the tick.
2. **Keeping one document back can send a milder one that nobody chose.** With Cooking claimed at (e), I ticked the fallback (d), which the clinic letter backs, and then kept that letter back. The appeal began to quote a diary entry that fits (c), "Mum only needs reminding to cook", without asking.
3. **A kept-back document can still get out.** A diary entry that began "As the Home visit report says" stayed in the letter while that report was kept back, with no warning. The file from "Save a copy" has the report's words too.
4. **"Fallbacks could secure the lower rate" can depend on points that are at risk.** I awarded Walking (b), Using stairs (a) and Making journeys (b), with accounts of (b), (e) and (a), and a fallback of (d) for the stairs. The reminder said "secure". Once the fallback was ticked, Routes said "Without the points at risk: 7 points, no award".
5. **A case that's been closed and erased can still be read on the disk.** After an ordinary quit, the claimant's name was still in the Local Storage log in Chromium's profile. That matters on a shared computer.
6. **Two tabs undo each other's corrections.** One changed a quote from 40 metres to 15. The other then saved a new page number, and the quote was 40 metres again.
7. **One click on Clear or Clear answers erases a part's points or an activity's account,** with no question and no undo.
8. **An unticked dispute stays out when it grows.** Taking medicines went from +1 to +5, and the only sign in the reminders was "You’ve left out 1 dispute".
9. **A single blank title makes a whole file unreadable,** and the message doesn't say what to mend.
10. **"No document yet backs the account" is also said when one does, but is kept back.** That's README.md's open question.

### What held

- **300 generated cases agreed with a model of my own,** written from README.md's rules and the points table. I compared routes and their notes, totals, pounds, fallbacks, marks, quotes and exhibit numbers. Each case arrived as another tab's change, with five screens open.
- **Doing things twice, and changing them:** double clicks at four window sizes, 350 random clicks compared with a reload, retyped and half-typed dates, and Back from a dialog.
- **Keeping back:** from a second tab, with a dialog open, and with the letter in the browser's Back cache. A full storage is reported.
- **Files:** saving, erasing and reopening gave the same case and letter, with markup, emoji and line breaks in the text. Files that were empty, cut short or doubled were refused, and so were a repeated id and 8 bad days. One with a byte order mark opened.
- **Printing** in dark mode gives dark text, and a toast isn't printed.
- **With 100 documents and 2,000 statements,** each step opened in under 0.7 seconds (one run each).
