# Notes

## Open questions for the owner
The brief is silent on these. Each says what the app does today.
- **What follows a decline?** The case ends, and its points stay locked. The mediator can copy the list into a new case. By then each side has seen the other's old points and could play on them, so the app says so, to those who were in the last such case. A side can use that on purpose: submit any points, read the other's, and decline. In the tests' bakery, that turns 70.4 each into 83 to 51.5, by their true points. The alternative is to show the other side's points only once both have accepted, though the settlement alone still gives some away.
- **Does the mediator see the points?** Only when the sides do, after both have submitted.
- **Can one of the sides be the mediator?** No. A case has three different email addresses. The app can't tell if one person has two of them, so it shows all three to everyone in the case. So mia@ can name mia+bo@ as the other side, submit there, and read the first side's points. The alternative is to refuse addresses that differ only by a +tag, which wouldn't stop a second mailbox.
- **May the mediator close a case once there's a settlement?** Yes, even after one side has accepted. So a mediator who dislikes the result can stop the other from accepting it. The alternative is to leave it to the sides from then on, and a case whose side never answers would stay open.
- **May just anyone join and send lists?** Yes. The limits are for each account, and one person can make many. A hundred accounts stored over 1 GB in half a minute, and a full server refuses new cases. The alternative is to have mediators invited or approved.
- **Can a side leave a case, or hide it?** No. A list from a stranger stays among their cases for good, and no sent case is ever erased. The alternatives are a way to refuse a list, and erasing ended cases after a time.
- **Who gets an issue that both value alike, or that neither values?** Once the others are awarded, each goes, in the list's order, to the side that's behind just then, or to the first side if they're level.
- **What if the issue to be shared can't be cut up?** The app gives the shares anyway. The mediator can write beforehand how each issue would be shared, such as by time or by money.

## Rules that must always hold
Who may see and do what:
- Anyone can join, and anyone who has joined can open a case as its mediator. Nobody is in charge of the site.
- Only a case's mediator and its two sides can see it. A draft is seen by its mediator alone.
- Only the mediator writes the list, sends it, takes it back for changes, or closes the case.
- Nobody spreads points, submits, accepts or declines for someone else.
- Once the list has been sent, nobody can change who is in the case, or delete it.
- A case that's been closed, declined or agreed never changes again. So if only one side had submitted, its points are never shown.

The points:
- Each side submits exactly 100 points.
- Nobody else sees a side's points until both have submitted, not even the mediator.
- No mail has any points in it.
- The list, its title and its background never change under points that have been submitted.
- Once both have submitted, the points, the list and the settlement never change.

The settlement:
- It's worked out from the points that the two sides submitted.
- Every issue first goes to whoever valued it more. Issues then shift to the side that's behind, starting with those valued most alike.
- Both sides get exactly equal points, each by their own valuation.
- At most one issue is divided.
- Nobody gets less than half of their own points.
- There's no agreement until both sides have accepted, and an answer is final.

## Other rules that a user would notice
- A list has 2 to 20 issues when it's sent, and no two have the same title.
- Points are whole numbers, and an issue may get none. One that gets none from either side never shifts.
- The two sides of a case need different names.
- "Most alike" goes by the ratio of the two sides' points, so 30 to 25 is more alike than 4 to 2. Of two that are as alike, the earlier in the list shifts first.
- Shares are exact fractions. Screens round them to a tenth, and give the fraction too.
- A side is whoever signs in with the address that the mediator wrote. They needn't have an account yet.
- A side's unfinished points are saved as they go, even a number that's half typed. They can take submitted ones back until the other side submits.
- If the mediator takes the list back for changes, both sides have to submit again. Their points are kept for the issues that remain.
- The mediator can close a case until it's agreed or declined.
- Everyone in a case sees who has submitted or answered, any reason given for declining, and the latest 20 steps.
- When the list is sent or taken back, the settlement is ready, or the case ends, the two people who didn't cause that are mailed. The reason for a decline isn't mailed.
- A mediator can have up to 50 drafts at once, including copies of ended cases. Sending or deleting one makes room.
- A mediator can send lists 20 times in 24 hours, since each sending mails two addresses.
- A person can take 200 steps a day, by UTC, in all their cases together. A step is whatever a history shows, such as submitting or taking points back. Saving unfinished points isn't one.
