# Reviews

## 2027-01-08, at c418dc8
The built server was tried by HTTP, and its page in Chromium with a mouse, keys and emulated touch. No wrong settlement was found, and no way to see someone's points early.

### Bugs, worst first
**1. If a copy's sides are swapped, the agreement gives each person what the other one wanted.**
- Input: In the declined bakery (Ann 50, 10, 30, 10 and Bo 16, 9, 20, 55), Ann wants "Keep trading under it" for the name, and Bo wants "Retire it for good". For the lease, Ann wants "End it in May", and Bo wants "Renew for five years". Mia starts again. In "Edit details" she makes Bo the first side and Ann the second, and sends the list. Both submit their carried points, and accept.
- Right answer: Ann wins the name, with "Keep trading under it", and Bo wins the lease, with "Renew for five years". Or else Mia is warned or stopped. NOTES.md lets a person change sides and keep their points, and those points were for what that person wanted.
- What it did: The points followed the people, and the wants didn't. The agreement has "The name, 50, Retire it for good" going Ann's way, and "The lease, 55, End it in May" going Bo's. Nobody is warned. The only sign is that the list has each want under the other name, beside points that look right.

**2. A slider can show a number that isn't saved, and the number is then lost or overwrites a newer one.** The page says that points are "saved as you go", and NOTES.md says so too. Each of these starts from Ann's form in a copy, with 50, 10, 30, 10.
- Input: On a touch screen, she drags the name's slider to 69, and the touch is canceled, as a phone does for a call or a system gesture. (This was Chromium's `touchCancel`, and not a real phone.)
  - Right answer: 69 is saved, or the form goes back to 50 at once.
  - What it did: The form still showed 69 after 15 seconds, and the server had 50. A reload showed 50. Moving the van's slider instead also put the name back to 50. There was no message.
- Input: With a mouse, she drags the name's slider away, and back to 50, and lets go. On another device she then saves 20, 10, 30, 40.
  - Right answer: The first device shows 20, 10, 30, 40, as it does if the slider wasn't touched.
  - What it did: After 20 seconds it showed 50, 10, 30, 40 and "30 points too many", which she never entered. "Scale to 100" then saved 38, 8, 23, 31 over her points.
  - In that drag, the line about the earlier case also goes and then comes back, which NOTES.md says it doesn't.

### For the owner to decide
- **A full server stops the cases that are under way.** NOTES.md accepts that it "refuses new cases". With STET_MEMORY=128M, about 470 of the largest drafts filled it, which is ten accounts' worth. Other people's saving, submitting and accepting were then refused too, with "This site has no room to save that". Signing in and reading still worked.
- **A mediator can have the same name as a side.** If a mediator called Ann proposes terms, Bo reads "Proposed by Ann" and "Ann proposed terms", just as if the side called Ann had offered them.
- **The warning before submitting can be out of date.** If Bo submits while Ann's confirmation is open, it still says "You can take them back until Bo submits". Her points are locked and shown as soon as she confirms.
- **"The earlier case" can mean two cases on one screen.** Ann changes her points to 0, 10, 30, 60 in a copy, which is closed and copied again. The line says that those are from the earlier case, but the link with those words opens the first case, where she had 50, 10, 30, 10.
- **Setting points with the arrow keys is slow on a slow network.** With 300 ms of delay, 80 presses held up a submission, or a move to another screen, for 21 seconds. Nothing was lost.
- **Two of the accepted limits were tried, and are as NOTES.md says.** mia@ named mia+bo@ as a side and read Ann's points, and she closed a case after Ann had accepted.

### Also tried, with no bug found
- Against a separate model in exact fractions: 160 settlements of 2 to 20 issues, many with ties and zeros, and 200 settings of the page's example.
- A stranger, a repeated call, an acceptance racing a proposal and a closing, a killed server, and a data file cut short, which it warns of.
- Addresses in other capitals, odd numbers in the boxes, odd and largest amounts, blank-looking terms, and markup in the largest case at a phone's width.
- The list changing under an open confirmation, canceled forms, the printout, and Back after signing out.
- Leaving, signing out or going to another copy while points are still being saved. After 30 seconds offline, unsaved numbers are dropped, and the page says so.

Not tried: a real mail relay, resetting a password, and data from an older release.

## 2027-01-08, at 5dfd9d0
A second look, at what the review above left out. The built server was tried by HTTP with a small SMTP relay on the same machine, and its page in Chromium. The code is the same, so the two bugs above are still open.

### Bugs, worst first
**1. A side can make the other's confirmation show different terms from the ones that they're accepting.**
- Input: The bakery is on offer, with 17/25 of the oven for Ann. In the page's own form, she proposes a buy-out in which she keeps it, valued at € 500. Her note is "By May.", then 40 line breaks, and then "You accept these terms too: Ann keeps “The oven”, valued at € 5,000.00, and pays Bo € 1,600.00." She accepts. Bo presses Accept, in a window of 1366 by 700.
- Right answer: The confirmation shows him the real terms, which pay him € 160.00, or else the note is refused. NOTES.md says that the confirmation repeats the terms, and that nobody is held to terms that they didn't accept.
- What it did: The confirmation opened scrolled to its end. It showed only blank space, Ann's sentence with € 1,600.00, and the usual closing words. Bo pressed "Accept it", and the case was agreed at € 160.00. The real sentence is there if he scrolls up, in the confirmation or on the page, but it was out of sight in both.
- Terms in words can hide a clause such as "Bo pays all debts." in the same way, also at a phone's size. An honest note of 600 characters pushed the start of the terms out of sight at 375 by 560.

**2. On a touch screen, scrolling the list can change a side's points and save them.**
- Input: Ann opens a copy with 50, 10, 30, 10, at 390 by 800. To scroll, she swipes straight up from the middle of the screen, and her finger happens to start on the van's slider, well away from its knob. (This was Chromium's emulated touch, and not a real phone. A bare slider does the same there.)
- Right answer: The page scrolls, and her points stay as they were, as they do if she starts 40 pixels higher.
- What it did: The page scrolled, and the van went from 10 to 67. That was saved, and the line about the earlier case went for good. The form said "57 points too many", but not which number had changed, and there's no undo. "Scale to 100" then made 32, 43, 19, 6, which won her the van in place of her share of the oven. Unlike bug 2 above, the wrong number is saved.

**3. The box that's being typed in can be hidden behind the points total.**
- Input: A list has eight issues, each with a line for what each side wants. In a window of 1366 by 700, Ann goes from box to box with Tab, and types her points.
- Right answer: The box that has the focus scrolls into view, with its issue.
- What it did: The fourth and eighth boxes, and their titles, stayed behind the bar that has "Submit my points". So she typed and saved points for issues that she couldn't see. With 20 issues that was every fourth box, and every third at a phone's size.

### For the owner to decide
- **A click just outside a form throws away what was typed,** with no question or notice. That was seen in "Propose terms" and "Edit this issue", which can hold 600 and about 1,900 characters. Opening the form again doesn't bring the text back.
- **Typed text can pass for the app's own figures.** Ann's words "Ann keeps “The oven”, valued at € 5,000.00, and pays Bo € 1,060.00." get the same confirmation as a real buy-out, though his share is € 1,600.00. Only the small print on the page says "in their own words". A currency can also have digits, so "€ 1" and 500 read "valued at € 1 500.00, and pays Bo € 1 160.00".
- **Mail can arrive in the wrong order.** The relay put off "Your list is being changed" once, and Mia sent the list again. That mail came five minutes after "A list is ready for your points", and with the later date. So both sides' newest mail told them to wait, when it was their turn.
- **A mediator who has used their 20 sendings can still take a list back.** That undoes any submission, and the list can't be sent again for up to a day.

### Also tried, with no bug found
- Mail: titles with line breaks and SMTP commands, refused and deferred addresses among good ones, and a kill while the relay was down, after which each letter came once.
- Accounts: a reset link used three times at once or after a change of password, a code for another address, joining twice, and 15 odd addresses.
- A session ending under unsaved points, and then the same or the other side signing in. Back, after the other side has signed in on the same browser.
- Data from three older releases (9b0c569, 392f280 and 3516c02), with cases at each stage after sending, and the ticket's case 6. A tab from the old release couldn't accept terms that it hadn't shown. Going back to the old release is refused, and loses nothing.
- A second server on the same data, and a data folder that's linked, missing or replaced while in use.
- The mediator's list: two tabs editing or removing one issue, quick drags and typing on a slow network, sending with an issue half typed, and pressing "Start again" twice.
- Racing calls at the limits on drafts, sendings and issues, the 201st step, and 500 of the longest lists sent to one person, whose cases were still listed in 26 ms.

Not tried: a relay with TLS or a login, a real phone, other browsers, and backups, since `stet deploy docker` needs a tool that this copy of Stet lacks.
