# Reviews

## 2027-01-09, of commit dafafc3
Two bugs, both in when the desk's list stops a press. Neither gave a wrong history or lost anything.

### Bugs
Each begins with an empty book. Lifts are women's, in one class and with no year of birth, and are given as best snatch / best clean and jerk. Both were seen in Chromium, on the built server.

**1. A row that another secretary has changed can be approved at the first press, with no warning.**
- *Input.* Ann's 90 / 110 of 2023-06-01 is approved. Bo's 85 / 105 of 2024-06-01 and Cy's 88 / 108 of 2025-06-01 are waiting. The secretary opens the desk, where both rows would set 0. A second secretary withdraws Ann's approval, and both rows change to 3. The first presses Bo's Approve, is stopped, and presses it again, which approves it. She then presses Cy's Approve once.
- *Right answer.* That press saves nothing, and she's told to check the row again. NOTES.md says so of any row whose histories someone else changes while it's shown, and so does rule 5. She has only been told to check Bo's.
- *What it did.* It approved Cy's claim, which took three records, though it would have set none when she checked it. The same happens if the other secretary's change is an approval. If she presses Cy's before Bo's, she's stopped as she should be.
- *A second way.* Pat's 90 / 110 of 2023-06-01 and Quin's 85 / 105 of 2024-06-01 are waiting. She approves Pat's from the list, and Quin's row would then set 0. The second secretary withdraws Pat's approval, and Quin's row changes to 3. One press approves Quin's, with no warning.

**2. On a slow connection, her own approval stops her next one.**
- *Input.* A 60 / 70 of 2010-01-01 and a 62 / 72 of 2010-02-01 are waiting in one class, and nobody else is working. With a second's delay on each request, she presses the first row's Approve, and 0.7 seconds later the second's. It happens with a delay of 0.25 seconds too, if she presses before the first is answered.
- *Right answer.* Both are approved. NOTES.md says that a change made by her own approval from that list doesn't stop her, and that an approval which cancels nothing takes one press.
- *What it did.* It approved the first, left the second waiting, and said "This claim or its records have changed since you looked."

### For the owner to decide
I saw each of these. The spec and the notes allow them, but they could hurt someone.
- **Working down one meet's claims can make needless recalls.** An 80 / 100 and a 90 / 110 from the same day and class each show "Would set 3, Would cancel 0". Approving them in that order recalls the first lifter's three certificates. A review warns of the waiting rival, and the list doesn't.
- **A declined claim that's sent again looks new on the list.** One secretary declined a claim for a failed drugs test, and the coach sent the same card again. Its row had no mark, and another secretary approved it in one press without seeing that reason.
- **The rows move up under her pointer.** With a second's delay, she approved row 1 and aimed at row 2. Her click came just after the list had moved, and approved row 3. The page drops some such clicks, but not all. The messages can also cover the lowest rows' buttons.
- **Names that look the same aren't marked "Duplicate" or "Different year",** on a row or a review. I tried O'Neil with a straight and a curly apostrophe, as a laptop and a phone type it, and a name with a doubled, a no-break or a zero-width space. A lifter's name can also be just a full stop, or the blank U+1D159.
- **A year of birth can be worked out.** A lifter with Youth and Junior records in 2025, and only a Junior one in 2026, was born in 2008. README.md admits this, but the claim form and the rules page tell the lifter only that the year is never published.
- **A lift of 102.5 kg can't be entered,** though the book goes back to 1973, and the bar rose by 2.5 kg until 2005.
- **The Approved tab slows as histories grow.** With 3,000 approved claims in one class, it took 0.2 seconds with histories of 20 steps, 0.7 with 60, and 3.8 with 250. README.md's 0.2 seconds for the slowest query only holds for short histories.

### Tried, with nothing wrong
- Two secretaries on four connections made some 1,650 decisions on 150 claims with many ties, while the server was killed three times. The histories matched a separate model in two classes and four groups, and no standing record had a recall.
- A stranger and a visitor on the private queries and pages, a repeated send across a restart, and inviting an address that's taken. A visitor's open page made no new request when a claim was sent. I didn't measure finer timing, or compressed lengths.
- On the list: double clicks, a held Enter, a card corrected before a sort or a resize, the last row of a second page, searching by date, a phone, and a session that ends with the dialog open. With 5,000 waiting claims, a press took a quarter of a second.
- On the form: the edges of a class, the ages and the dates, odd ways of writing numbers, German and Arabic settings, Back, a reload, and an approval during a correction. The browser's local and session storage had no bodyweight or year.
- The plates' labels add up for every bar from 20 to 300 kg.

## 2027-01-09, a second review, of commit 0b39d30
The program is the same as above, so that review's bugs are still open. This one looked mainly at the other screens, the accounts and the saved files. It found two more bugs, both on the desk. Neither lost anything, or gave a history that differs from the approved cards.

### Bugs
Each begins with an empty book, and lifts are written as above. Both were seen in Chromium, on the built server.

**1. A card that was corrected after she checked its row can be approved at the first press, with no warning.** This needs no second secretary, and no earlier approval.
- *Input.* The sample is loaded, and Ann's real 60 / 75 of 2010-06-01 is waiting. The secretary opens the desk. Ann corrects the card to 160 / 175, and the row follows. The secretary removes the sample, as she must, and presses Ann's Approve once. The row is in the list throughout.
- *Right answer.* That press saves nothing, and she's told to check the row again. NOTES.md says so of a card that changes while its row is shown. It excuses the change that the sample's removal makes, and this one is the claimant's.
- *What it did.* It approved the claim, and published 160, 175 and 335 as records.
- *Two more ways, with no sample.* After the same correction, she searches for another lifter and clears the search. Or, with 27 claims waiting, she goes to the next page and back. Either way, one press approves Ann's. If she does neither, or her search keeps Ann's row in view, she's stopped as she should be.

**2. Until a tab of the desk has loaded, it shows the last tab's claims as its own.**
- *Input.* Ann's 90 / 110 of 2023-06-01 is approved, and Bo's 95 / 115 of 2022-06-01 is waiting. With five seconds' delay on each request, the secretary opens the desk and chooses Approved.
- *Right answer.* Ann's row, or a sign that it's loading, or the Waiting tab as it was. Bo's claim isn't approved, and has set no record.
- *What it did.* For those five seconds, "Approved (1)" listed Bo, with "Records set 3" and "Displaces 3", and nothing showed that it was loading. Going back, Waiting listed Ann, with dashes for her lifts. Coming from an empty tab, "Waiting (2)" said "No claim is waiting." It lasts as long as the request does. Offline, it lasts until the connection is back, though a notice then says that the page is out of date.

### For the owner to decide
I saw each of these. The spec and the notes allow them, but they could hurt someone.
- **Lifters aren't told that the sample's records are invented, except on the front page.** With it loaded, the claim form and her own claim's page told a lifter that she was "16 kg short of Bryony Cartmel's 76 kg", in a class with no real record. She might not send the claim. The class's page doesn't mention the sample either.
- **Mending a misspelt name can give the record to someone else.** Anne and Bo both make 80 / 100 on one day, and Anne, who sent first, holds the records. Her name should be Ann. An approved card can't change, so it's withdrawn and sent again, and Bo then wins the tie.
- **A lifter can be asked to return a certificate for a record that she still holds.** Her coach sends her card, and then she does. Hers is approved first, and then the coach's. The public history doesn't change, but her three certificates are recalled, because "Ann lifted 80 kg". The secretary does see the recalls before she approves.
- **Any member can take another's name, or "Records secretary".** A review then reads "claimed by Records secretary", and shows no address. With two accounts of one name, she can't tell which sent a claim, and so which to disable and clear.
- **A disabled secretary's invitation still works.** One invited a new secretary, and was then disabled. The link still made that account a secretary.
- **The tick on a returned certificate is forgotten once its record is restored.** She ticked off Ann's three, withdrew the lift that had beaten them, and approved another like it. Nothing reminded her in between that she had Ann's certificates, and afterward they were "Still out" and recalled from Ann again.
- **"The latest Open record" on the front page leaves out totals.** It named a clean and jerk of 2021, above a table that had a record total of 2026.
- **Opening a review and pressing Back loses the desk's search and sort.** Declining needs the review, so that interrupts working down one meet.
- **A printed certificate has the site's top bar on it,** with the signed-in account's name. In landscape, a total's takes two sheets.

### Tried, with nothing wrong
- Eleven screens stayed open through 240 random changes and two kills of the server. All 220 comparisons of their text and drawings with a freshly loaded page matched.
- On a review: another secretary's decision, a correction and a take-back while a dialog was open, and Next waiting claim on a slow connection. On the form: a correction from two tabs, Cancel, a lost reply, and changing the class while offline.
- On the recalls and People: double clicks. On the recalls: a held Enter, and ticking off the last row of a second page. Printing in dark mode gives black on white.
- Two secretaries demoted each other at once 150 times, and disabled each other once, and one was always left. A restart with a demoted secretary's, a member's or an invited ADMIN_EMAIL promoted nobody. Of 260 claims sent at once, the account stopped at 200.
- A visitor's live connection stayed silent when a claim was sent or declined. No bodyweight was in the server's log, in the browser's profile on disk, or reached by Back after signing out. Someone else who signed in at an ended session got an empty form.
- With each of the store's files cut short or missing, the server either had every claim or refused to start. A second server on the same folder refused too. Both older books opened. Mail that was queued while the relay was down came after a kill and a restart.
- An approval that cancelled some 2,500 records took 0.14 seconds. One is refused as too large at about 2 MB, which took nine histories of 160 steps with every name 80 Chinese characters long.
- I couldn't try `out/backup`, since this copy of Stet can't run `stet deploy docker`.
