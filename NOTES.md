# Notes

There are no open questions for the owner.

## Rules that must always hold
Who may see and do what:
- Anyone can join and mediate a case. Nobody is in charge of the site.
- Only a case's mediator and its two sides can see it, and a draft is seen by its mediator alone.
- Only the mediator writes the list, sends it, takes it back for changes, or closes the case.
- Nobody spreads points, submits, proposes terms, accepts or declines for someone else.
- Once the list has been sent, nobody can change who is in the case, or delete it.
- A case that's been closed, declined or agreed never changes again, whatever is done in a copy of it.
- Editing a case's details never changes what someone who keeps their name is shown as wanting, even if it's typed and not yet saved.

The points:
- Each side submits exactly 100 points.
- Nobody else sees a side's points, even carried ones, until both have submitted in that case. The mediator sees them just when the other side does, and so never if the case ends first.
- No mail has any points in it, a proposal's figures or words, or the reason for a decline.
- The list, its title and its background never change under points that have been submitted.
- Once both have submitted, nothing changes the points, the list or the settlement.
- Points that are carried over to a copy only go to the person who had them, and are never submitted for them.
- A side's points only change when they set them, and once they let go, the form shows what's saved or being saved.

The settlement:
- It's worked out by the method in SPEC.md, from the points that both sides submitted in that very case.
- Both sides get exactly equal points by their own valuations, neither gets fewer than 50, and at most one issue is divided.

Answers and terms:
- A case is agreed only when both sides have accepted the very terms that it shows, or both have accepted with none.
- An answer is final, and no side can undo its own acceptance. An acceptance only lapses when someone else proposes terms. That side is then told so, and can go on as if it had never answered.
- Terms are proposed by the mediator, or by a side that hasn't accepted, while a settlement that divides an issue is on offer. Proposing isn't accepting.
- A proposal is never changed or erased.
- The two parts add up to exactly the whole, and each is within half a hundredth, or half a day, of its exact share. Neither is nothing.
- Nothing that a side types can hide the terms being accepted, or pass for figures that the app worked out.

## Other rules that a user would notice
People and the list:
- A side is whoever signs in with the address that the mediator wrote, and needn't have an account yet. A case has three different addresses, which everyone in it is shown.
- A list has 2 to 20 issues when it's sent. No two titles are the same, and nor are the sides' names. Capitals, repeated spaces and invisible characters don't make them different.
- A title has up to 80 characters, and a name up to 40. A background, a want, a way of sharing, a note, terms in words or a reason for declining has up to 600.
- A title, a name or a currency is refused if it has a line break, another control character, or any of U+202A to U+202E and U+2066 to U+2069.
- Only text that's added or changed is checked, and a change to either side's name checks both. Where an older case or its copy has such a character, the mail and the sentence for the terms have a space.
- If the mediator takes the list back, both sides have to submit again. Their points are kept for the issues that remain.
- The mediator can close a case until it's agreed or declined.

Points and the method:
- Points are whole numbers, and an issue may get none.
- Unfinished points are saved as they're set, even a number that's half typed. A slider is saved when it's let go at a new number, and goes back if the touch scrolls the page or is canceled.
- A side can take submitted points back until the other side submits.
- Tab never leaves the focus behind a bar. A slider or box that's reached or changed by a key is scrolled clear of the bars, with its issue's title if there's room. The total's bar stays in view, except in a window that's too small for both.
- Issues that both value alike, or that neither values, are awarded last. Each goes, in the list's order, to the side that's behind just then, or to the first side if they're level.
- "Most alike" goes by the ratio of the two sides' points, so 30 to 25 is more alike than 4 to 2. Of two that are as alike, the earlier in the list shifts first. One that neither values never shifts.
- Shares are exact fractions. Screens round them to a tenth, and give the fraction too.

Terms:
- They're a buy-out, in which a named side keeps the issue and pays for the other's share of a stated value; a split of a sum of money; turns in a repeating period of 2 to 366 days; or words, which can't be blank. The first three may have a note.
- A currency has one to five characters, with no digit of any script, nor one such as ² or Ⅰ. An amount is from 0.01 to 999999999.99, typed as digits with an optional point and two decimals at most, so "5." and ".5" will do. It's shown as € 1,600.00 in every language, with the currency in lighter type.
- Each part is rounded to the nearest hundredth or whole day. At exactly half, the smaller share rounds up, or the first side's if they're equal.
- The form starts from the current terms, shows both parts, and warns that an acceptance will lapse. It refuses the current terms again, and spaces around what's typed don't make them different.
- Terms are optional. With none, the page, the confirmation and the printout say so. Once there are some, they can be replaced but not withdrawn.
- The dialogs that accept, decline and propose open at their start, and repeat the terms above their buttons. A reply from a screen that doesn't show the latest proposal is refused, even if the terms have come back to what it shows, and the new terms are shown.
- Everyone in the case can read each proposal, with who made it and when. A note or terms in words are always set apart as their author's own words.
- The printed agreement has only the agreed terms, which take the place of what the list said about sharing the issue.

Starting again:
- A copy of a declined or closed case has its details and its list, and none of its proposals. It tells those who were in the last case that revealed points that the sides may have seen each other's.
- When a copy is first sent, each side starts with the points that they had in the copied case, whether those were submitted, saved or carried there. They count as saved and unfinished.
- Carried points go by a person's address. Someone who wasn't a side in the copied case starts with zeros.
- An issue keeps its points if it's reworded or moved. One that's removed loses them, even if its title is added again, and a new one starts at 0. Nothing is scaled.
- A line above a side's form says that the points are from the earlier case, unless they're all 0. It goes for good once they save a different number or submit.

History, mail and limits:
- Everyone in a case sees who has submitted or answered, any reason for declining, and the latest 20 steps. Saving or carrying points isn't a step.
- When the list is sent or taken back, the settlement is ready, terms are proposed, or the case ends, the two people who didn't cause that are mailed.
- A mediator can send lists 20 times in 24 hours, and copies count toward their 50 drafts.
- A person's 200 steps a day go by UTC, and are for all their cases together.

Known limits, which the owner has accepted:
- A side can submit any points, read the other's, decline, and play on them in the next try.
- The app can't tell if one person has two addresses. So mia@ can name mia+bo@ as a side, submit there, and read the other side's points.
- A mediator who dislikes a settlement can close the case before both have accepted.
- The limits are for each account, and one person can make many, so they can fill the server. It then refuses new cases, and changes to cases that are under way too.
- A side can't leave a case or hide it, even if a stranger sent it.
- A mediator may have the same name as a side.
- A currency may have a letter that looks like a digit, as in "€ I", and an older offer in "€ 1" can be accepted. Only the lighter type sets those apart from the figures.
- The warning before submitting can be out of date, if the other side submits while it's open.
- In a copy of a copy, "the earlier case" can mean two cases: the one that the points came from, and the last that revealed any.
- Holding an arrow key saves slowly on a slow network.
- Clicking outside a form discards it.
- Delayed mail can arrive out of order.
- A list can be taken back with no sendings left that day.
