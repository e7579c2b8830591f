# Reviews

## 2027-01-09, of commit dafafc3
Two bugs, both in when the desk's list stops a press. Neither gave a wrong history or lost anything.

### Bugs
Each begins with an empty book. Lifts are women's, in one class and with no year of birth, and are given as best snatch / best clean and jerk. Both were seen in Chromium, on the built server.

**1. A row that another secretary has changed can be approved at the first press, with no warning.**
- *Input.* Ann's 90 / 110 of 2023-06-01 is approved. Bo's 85 / 105 of 2024-06-01 and Cy's 88 / 108 of 2025-06-01 are waiting. The secretary opens the desk, where both rows would set 0. A second secretary withdraws Ann's approval, and both rows change to 3. The first presses Bo's Approve, is stopped, and presses it again, which approves it. She then presses Cy's Approve once.
- *Right answer.* That press saves nothing, and she's told to check the row again. NOTES.md says so of any row whose histories someone else changes while it's shown, and so does rule 5. She has only been told to check Bo's.
- *What it did.* It approved Cy's claim, which took three records, though it would have set none when she checked it. The same happens if the other secretary's change is an approval. If she presses Cy's before Bo's, she's stopped as she should be.
- *A second way.* Pat's 90 / 110 of 2023-06-01 and Quin's 85 / 105 of 2024-06-01 are waiting. She approves Pat's from the list, and Quin's row would then set 0. The second secretary withdraws Pat's approval, and Quin's row changes to 3. One press approves Quin's, with no warning.

**2. On a slow connection, her own approval stops her next one.**
- *Input.* A 60 / 70 of 2010-01-01 and a 62 / 72 of 2010-02-01 are waiting in one class, and nobody else is working. With a second's delay on each request, she presses the first row's Approve, and 0.7 seconds later the second's. It happens with a delay of 0.25 seconds too, if she presses before the first is answered.
- *Right answer.* Both are approved. NOTES.md says that a change made by her own approval from that list doesn't stop her, and that an approval which cancels nothing takes one press.
- *What it did.* It approved the first, left the second waiting, and said "This claim or its records have changed since you looked."

### For the owner to decide
I saw each of these. The spec and the notes allow them, but they could hurt someone.
- **Working down one meet's claims can make needless recalls.** An 80 / 100 and a 90 / 110 from the same day and class each show "Would set 3, Would cancel 0". Approving them in that order recalls the first lifter's three certificates. A review warns of the waiting rival, and the list doesn't.
- **A declined claim that's sent again looks new on the list.** One secretary declined a claim for a failed drugs test, and the coach sent the same card again. Its row had no mark, and another secretary approved it in one press without seeing that reason.
- **The rows move up under her pointer.** With a second's delay, she approved row 1 and aimed at row 2. Her click came just after the list had moved, and approved row 3. The page drops some such clicks, but not all. The messages can also cover the lowest rows' buttons.
- **Names that look the same aren't marked "Duplicate" or "Different year",** on a row or a review. I tried O'Neil with a straight and a curly apostrophe, as a laptop and a phone type it, and a name with a doubled, a no-break or a zero-width space. A lifter's name can also be just a full stop, or the blank U+1D159.
- **A year of birth can be worked out.** A lifter with Youth and Junior records in 2025, and only a Junior one in 2026, was born in 2008. README.md admits this, but the claim form and the rules page tell the lifter only that the year is never published.
- **A lift of 102.5 kg can't be entered,** though the book goes back to 1973, and the bar rose by 2.5 kg until 2005.
- **The Approved tab slows as histories grow.** With 3,000 approved claims in one class, it took 0.2 seconds with histories of 20 steps, 0.7 with 60, and 3.8 with 250. README.md's 0.2 seconds for the slowest query only holds for short histories.

### Tried, with nothing wrong
- Two secretaries on four connections made some 1,650 decisions on 150 claims with many ties, while the server was killed three times. The histories matched a separate model in two classes and four groups, and no standing record had a recall.
- A stranger and a visitor on the private queries and pages, a repeated send across a restart, and inviting an address that's taken. A visitor's open page made no new request when a claim was sent. I didn't measure finer timing, or compressed lengths.
- On the list: double clicks, a held Enter, a card corrected before a sort or a resize, the last row of a second page, searching by date, a phone, and a session that ends with the dialog open. With 5,000 waiting claims, a press took a quarter of a second.
- On the form: the edges of a class, the ages and the dates, odd ways of writing numbers, German and Arabic settings, Back, a reload, and an approval during a correction. The browser's local and session storage had no bodyweight or year.
- The plates' labels add up for every bar from 20 to 300 kg.
