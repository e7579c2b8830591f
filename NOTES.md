# Notes

## Rules that must always hold
Who may see and do what:

| | A visitor | A lifter or coach | A secretary |
|-|-|-|-|
| See the records and their histories | yes | yes | yes |
| Send a claim | no | yes | yes |
| See a claim, with its bodyweight, year of birth, attempts and certificates | no | their own | all |
| Correct or take back a claim that has never been approved | no | their own | her own |
| Read the desk's lists | no | no | yes |
| Approve, decline, or withdraw an approval | no | no | yes |
| See and tick off the certificates to recall | no | no | yes |
| Clear a disabled account's waiting and declined claims | no | no | yes |
| Appoint another secretary, or load the sample | no | no | yes |

Each age group has its own three records in each class, and these rules hold in every group.

1. Every step in a record's history is heavier than the one before, and on a later day.
2. A history comes out the same whatever order the claims are approved in. So a claim that sets no record can be approved too, since approving only says that its lifts happened.
3. Withdrawing an approval restores each record that it displaced or kept out, unless another approved lift also beats that.
4. Only approved claims count, every approved claim counts, and it counts just as the lifter's card says.
5. The secretary decides only on what she has seen. Before approving or withdrawing, she sees which records it would cancel and whose certificates she'd recall, in all of the claim's groups at once. If someone else has changed the card, or a history in any of those groups, since she looked, her press saves nothing and she's told to check again. That holds even if the change was undone. A change only in other groups doesn't stop her. On the desk's list:
   - A row counts as seen once the Waiting tab has had it, on any page, whether or not it stays in view. Reloading or leaving the desk starts a new visit.
   - Each row that someone else has changed stops her once, and so does one that was declined and sent again. What she does in another window counts as someone else's. So does an approval of hers that the page has told her may not have been saved, since stopping her is the safer mistake.
   - Her own approvals from the list don't stop her. Nor does loading or removing the sample, or a mark's coming or going.
   - Approving takes one press, unless it would cancel a record. She then sees each such record and its holder, and confirms.
   - She can press more rows before the first is answered, and they're approved in that order. If an earlier one means that a later one would cancel a record that she wasn't shown, that one stays waiting, and she's told so and asked to confirm.
6. A record that's cancelled has its certificate recalled, and a record that stands never does, so a restored record's certificate is valid again. Each record has its own certificate, so a lift can lose Junior and keep Youth. A certificate counts as issued the moment that its lift becomes a record.
7. Nobody but the claimant and a secretary learns a bodyweight, a year of birth, that a certificate was returned, or anything about a claim that holds no record, beyond what the public records imply. Record holders' names and clubs are public.
8. Nobody sends, corrects or takes back a claim in someone else's name, and only a secretary decides one. Clearing (15) is the only other way for a real claim to go.
9. Once a claim has been approved, its card never changes and it's never deleted.
10. Nobody claims a lift that hasn't happened yet.
11. A claim's time of sending is when its present card was sent. Changing the card, even just its year of birth, counts as sending it anew, and sending the same card again doesn't. Nobody can move that time in any other way, and so take a same-day tie.
12. Each decision is added to its claim's list, with the secretary who made it and its time. Declining or withdrawing needs a reason too, which the claimant sees. No earlier decision is changed or dropped while the claim exists.
13. A lifter or coach can't send a claim while 200 of theirs are waiting or declined. A secretary has no limit.
14. The sample's lifters are invented, and no invented lift denies or cancels a real record. So the sample is only loaded while no claim is approved. While it's loaded, a real claim's Approve button is disabled and none is approved, but real claims can still be sent, corrected, declined and withdrawn, and the sample's own can be decided. Removing it removes nothing else. Loading and removing it are the one exception to rules 8 to 12. A book that was saved with the two mixed still opens, and stays mixed until the sample is removed.
15. Disabling an account leaves its claims, which can still be decided. Clearing a disabled account deletes all of its waiting and declined claims for good, with the reasons for declining them. It deletes no claim that was ever approved and nobody else's, and changes no record or recall. Nothing is deleted unless the account is disabled when the secretary confirms, and has just the number that she was asked about, even if it was enabled and disabled again meanwhile.
16. A new or changed name of a lifter, club, meet or account has something visible in it, though a club may be empty or only spaces. That means a letter, number, punctuation mark or symbol that Unicode 17 doesn't list as default-ignorable, other than the blank Braille cell, U+2800. A private-use character, or one that's newer than those tables, doesn't count. A name has no control character, no line break, and none of the direction controls U+202A to U+202E and U+2066 to U+2069. One that's saved already may stay, even when the rest of its card is corrected, and its claim can be decided.
17. An approved lift counts in just the groups that its age fits, so one decision can set nine records. Age is the lift's year less the year of birth, whatever the birthday. Youth is 13 to 17, and Junior is 15 to 20. Masters is 35–39, 40–44 and so on to 75–79, and then 80+, and a lift counts in its own band only. Open has every lift, and no year of birth on an approved card makes any difference to it.
18. A card's year of birth is optional. If it has one, that's a whole number, and gives an age from 10 to 100.
19. An approval from the desk's list leaves the records, the certificates and the claim's list of decisions just as one from its review would.
20. A tab of the desk lists only claims of its own status. Until they've come, it shows that it's loading.

## Other rules that a user would notice
- The classes are women's 49, 53, 57, 61, 69, 77, 86 and +86 kg, and men's 60, 65, 70, 75, 85, 95, 110 and +110 kg, for lifts of any date. A class includes its limit, so 69.00 kg is in the 69 kg class and 69.01 kg isn't.
- A claim counts once for each record: its best good snatch, its best good clean and jerk, and their total. A total needs a good lift of each kind.
- Any approved lift takes a vacant record, since there are no minimum standards. Equalling a record doesn't break it.
- Of lifts on the same day, only the heaviest is a step. If they weigh the same, the claim that was sent first holds it (11). Bodyweight never breaks a tie, since that would give it away.
- A claim that has been sent and ties with a record of its own day is shown to its claimant as at stake. She isn't told which was sent first until it's approved.
- Attempts are whole kilograms from 20 to 300. The bar never goes down, and goes up after a good lift. An attempt that wasn't taken is entered as missed. A card needs at least one good lift.
- A bodyweight is from 25 to 250 kg, to two decimal places.
- A bodyweight and a year of birth stay out of the browser's storage, even though a reload then empties the claim form. The other text that was typed is only quoted, and stays in the browser for that account until they sign out.
- A lift's date is from 1973, when the press was dropped from the total, up to the latest date that it is anywhere on Earth.
- A secretary may approve a claim that she entered herself.
- A review gives three warnings, and a waiting row is marked with just those that its review gives. None blocks a decision.
  - "Duplicate" is for the same lifter's other claim of that day.
  - "Different year" is for the same lifter's other claim that gives a different year of birth, whatever its date, class, claimant or status. Names are matched as for duplicates, and a blank year differs from nothing.
  - "Waiting rival" is for another waiting claim that would cancel a record which this one would set, in any of its groups.
- A row's counts on the desk cover all of its claim's groups. Each row of the Waiting tab also has the bodyweight, the year of birth, the two best lifts, with a dash where there's none, and an Approve button. No other tab has those. The search doesn't look in those four numbers.
- After an approval from the list she stays on the desk, with her search, filter and sort, and a message names the lifter.
- A review's staircases open on the first of the claim's groups in which it sets a record, or on Open if it sets none.
- Claims that were saved before there were age groups have no year, so their records, recalls and ticks are Open's. To enter such a lift for its age groups, the claimant sends it again with the year. The first claim keeps its Open records, since it was sent first.
- Decisions and certificates show the secretary's present name, so renaming her account changes the old ones too.
- A declined or withdrawn claim can still be approved later. Correcting a declined claim sends it back to the secretary.
- A certificate names its group, even if that's Open, and shows no year of birth or age.
- A claimant is asked to return a recalled certificate until the secretary ticks it off. It then reads "Certificate returned", and still can't be printed. Unticking it brings the request back.
- An address that names no group shows Open. The chosen group stays as a visitor moves between the records page and the classes' pages.
- The public history doesn't show cancelled records, since those depend on the order of approval.
