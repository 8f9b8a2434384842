# Notes

## Open questions for the owner
- Should a currency be limited further? Letters that look like digits or stand for them, as in "€ I" or "€ 一", are taken, and an older proposal in "€ 1" can still be accepted. Only the currency's lighter type sets those apart from the figures.

## Rules that must always hold
Who may see and do what:
- Anyone can join, and anyone who has joined can open a case as its mediator. Nobody is in charge of the site.
- Only a case's mediator and its two sides can see it, or its terms. A draft is seen by its mediator alone.
- Only the mediator writes the list, sends it, takes it back for changes, or closes the case.
- Nobody spreads points, submits, proposes terms, accepts or declines for someone else.
- Once the list has been sent, nobody can change who is in the case, or delete it.
- A case that's been closed, declined or agreed never changes again. So if only one side had submitted, its points are never shown.
- Editing a case's details never changes what someone who keeps their name is shown as wanting.

The points:
- Each side submits exactly 100 points.
- Nobody else sees a side's points until both have submitted, not even the mediator.
- No mail has any points in it, or any of a proposal's figures or words.
- The list, its title and its background never change under points that have been submitted.
- Once both have submitted, the points, the list and the settlement never change.
- Points that are carried over to a copy only go to the person who had them, and are as private as any others.
- Carried points are never submitted for anyone. A settlement only comes from points that both sides submitted in that very case.
- A side's points only change when they set them, and once they let go, the form shows what's saved or being saved.
- Nothing that's done in a copy changes the case that it came from.

The settlement:
- It's worked out from the points that the two sides submitted.
- Every issue first goes to whoever valued it more. Issues then shift to the side that's behind, starting with those valued most alike.
- Both sides get exactly equal points, each by their own valuation.
- At most one issue is divided.
- Nobody gets less than half of their own points.
- There's no agreement until both sides have accepted, and an answer is final. The only exception is that a new proposal of terms makes an earlier acceptance lapse.

The terms for the shared issue:
- They're proposed by the mediator, or by a side that hasn't accepted, while a settlement that divides an issue is on offer.
- A case is agreed only when both sides have accepted the very terms that it shows, or both have accepted with none. Nobody is ever held to terms that they didn't accept.
- The two parts add up to exactly the whole, and each is within half a hundredth, or half a day, of its exact share. Neither is nothing.
- No side can undo its own acceptance, and an agreement never changes.
- Terms never change the settlement, its shares or its points.
- A proposal is never changed or erased.
- Nothing that a side types can hide the terms being accepted, or pass for figures that the app worked out.

## Other rules that a user would notice
- A list has 2 to 20 issues when it's sent, and no two have the same title. Titles that differ only by capitals, repeated spaces or invisible characters are the same, and so are the sides' names.
- A title, a side's or an account's name, or a currency is refused if it has a line break, another control character, or any of U+202A to U+202E and U+2066 to U+2069. A background, a want and a note may have them.
- A case that already has such text, or two titles that are now the same, opens and can be finished, and its copies keep that text. Only what's added or changed is checked, and a change to either side's name checks both. The mail and the sentence for the terms have a space in place of each such character.
- Points are whole numbers, and an issue may get none. One that gets none from either side never shifts.
- A case has three different email addresses, so the mediator can't be a side, and everyone in it is shown all three. The two sides need different names.
- Wants go by name. If an edit of a draft puts either side's name on the other side, every issue's two wants change places, including any that are typed and not yet saved. Any other edit leaves them.
- Issues that both value alike, or that neither values, are awarded last. Each goes, in the list's order, to the side that's behind just then, or to the first side if they're level.
- "Most alike" goes by the ratio of the two sides' points, so 30 to 25 is more alike than 4 to 2. Of two that are as alike, the earlier in the list shifts first.
- Shares are exact fractions. Screens round them to a tenth, and give the fraction too.
- A side is whoever signs in with the address that the mediator wrote. They needn't have an account yet.
- A side's unfinished points are saved as they go, even a number that's half typed. A slider is saved when it's let go at a new number, and goes back if the touch scrolls the page or is canceled. They can take submitted ones back until the other side submits.
- Tab never leaves the focus behind a bar. A slider or box that's reached or changed by a key is scrolled clear of the bars, with its issue's title if there's room. The total's bar stays in view, except in a window that's too small for both.
- If the mediator takes the list back for changes, both sides have to submit again. Their points are kept for the issues that remain.
- The mediator sees the points when the sides do, after both have submitted.
- The mediator can close a case until it's agreed or declined, even after one side has accepted.
- A decline ends the case, and its points stay locked. The mediator can copy the list into a new case, which tells those who were in the last such case that the sides may have seen each other's points.
- Everyone in a case sees who has submitted or answered, any reason given for declining, and the latest 20 steps.
- When the list is sent or taken back, the settlement is ready, terms are proposed, or the case ends, the two people who didn't cause that are mailed. The reason for a decline isn't mailed.
- A mediator can have up to 50 drafts at once, including copies of ended cases. Sending or deleting one makes room.
- A mediator can send lists 20 times in 24 hours, since each sending mails two addresses.
- A person can take 200 steps a day, by UTC, in all their cases together. A step is whatever a history shows, such as submitting or proposing terms. Saving unfinished points isn't one.

Carrying points over:
- When a copy is first sent, each side starts with the points that they had in the case that it was copied from, whether those were submitted, saved, or carried there and never opened. They count as saved and unfinished. That isn't a step, and sends no mail.
- Points go by a person's address, so they follow someone who is renamed or changes sides. Someone who wasn't a side in that case starts with zeros.
- An issue keeps its points if it's reworded or moved. One that's removed loses them, even if its title is added again, and a new one starts at 0. Nothing is scaled.
- Until a side first saves a different number or submits, a line above their form says that the points are from the earlier case. It doesn't come back if they change the number back, or take their points back. There's no line if all their points for the issues on the list are 0.
- A copy that was made before points were carried over starts with zeros, even if it's sent afterward.

Terms:
- They're a buy-out, in which a named side keeps the issue and pays the other for the other's share of a stated value; a split of a sum of money; turns in a repeating period of 2 to 366 days; or words, of up to 600 characters and not blank. The first three may have a note of up to 600 characters.
- Money has a currency of one to five characters, with no digit of any script, nor one such as ² or Ⅰ, and an amount from 0.01 to 999999999.99. That's typed as digits with an optional point and two decimals at most, so "5." and ".5" will do. It's shown as € 1,600.00 in every language, with the currency in lighter type than the figures.
- Each part is the side's exact share, rounded to the nearest hundredth or whole day. At exactly half, the side with the smaller share rounds up, or the first side if the shares are equal. The form shows both parts before it's sent.
- A proposal replaces the one before, and doesn't count as accepting. Its form warns that an acceptance will lapse. That side is then told so on the page, and can accept, decline or propose as if it had never answered.
- The confirmation of an acceptance repeats the terms. It opens at their start, and "Accept it" comes after all of them. The forms that decline and propose open at their start too. An answer or a proposal from a screen that doesn't show the latest proposal is refused, even if the terms have come back to what it shows, and the new terms are shown.
- Terms are optional. With none, the page, the confirmation and the printout say that no terms are set. Once there are some, they can be replaced but not withdrawn.
- Each person can make ten proposals in a case. One that's identical to the current terms is refused. The form starts from the current terms. Spaces around what's typed are dropped, so they don't make it different.
- Everyone in the case can read each proposal, with who made it and when, and wherever a note or terms in words are shown, they're set apart, and introduced as their author's own words. The printed agreement has only the agreed terms, which take the place of what the list said about sharing the issue.
- An ended case keeps its proposals, and a copy of it starts with none.

Known limits, which the owner has accepted:
- A side can submit any points, read the other's, decline, and play on them in the next try.
- The app can't tell if one person has two addresses. So mia@ can name mia+bo@ as a side, submit there, and read the other side's points.
- A mediator who dislikes a settlement can close the case before both have accepted.
- The limits are for each account, and one person can make many, so they can fill the server. It then refuses new cases, and changes to cases that are under way too.
- A side can't leave a case or hide it, even if a stranger sent it, and no sent case is ever erased.
- A mediator may have the same name as a side.
- The warning before submitting can be out of date, if the other side submits while it's open.
- In a copy of a copy, "the earlier case" can mean two cases: the one that the points came from, and the last that revealed any.
- Holding an arrow key saves slowly on a slow network.
- Clicking outside a form discards it.
- Delayed mail can arrive out of order.
- A list can be taken back with no sendings left that day.
