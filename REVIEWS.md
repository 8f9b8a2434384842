# Reviews

## 2027-01-08, at c418dc8
The built server was tried by HTTP, and its page in Chromium with a mouse, keys and emulated touch. No wrong settlement was found, and no way to see someone's points early.

### Bugs, worst first
**1. If a copy's sides are swapped, the agreement gives each person what the other one wanted.**
- Input: In the declined bakery (Ann 50, 10, 30, 10 and Bo 16, 9, 20, 55), Ann wants "Keep trading under it" for the name, and Bo wants "Retire it for good". For the lease, Ann wants "End it in May", and Bo wants "Renew for five years". Mia starts again. In "Edit details" she makes Bo the first side and Ann the second, and sends the list. Both submit their carried points, and accept.
- Right answer: Ann wins the name, with "Keep trading under it", and Bo wins the lease, with "Renew for five years". Or else Mia is warned or stopped. NOTES.md lets a person change sides and keep their points, and those points were for what that person wanted.
- What it did: The points followed the people, and the wants didn't. The agreement has "The name, 50, Retire it for good" going Ann's way, and "The lease, 55, End it in May" going Bo's. Nobody is warned. The only sign is that the list has each want under the other name, beside points that look right.

**2. A slider can show a number that isn't saved, and the number is then lost or overwrites a newer one.** The page says that points are "saved as you go", and NOTES.md says so too. Each of these starts from Ann's form in a copy, with 50, 10, 30, 10.
- Input: On a touch screen, she drags the name's slider to 69, and the touch is canceled, as a phone does for a call or a system gesture. (This was Chromium's `touchCancel`, and not a real phone.)
  - Right answer: 69 is saved, or the form goes back to 50 at once.
  - What it did: The form still showed 69 after 15 seconds, and the server had 50. A reload showed 50. Moving the van's slider instead also put the name back to 50. There was no message.
- Input: With a mouse, she drags the name's slider away, and back to 50, and lets go. On another device she then saves 20, 10, 30, 40.
  - Right answer: The first device shows 20, 10, 30, 40, as it does if the slider wasn't touched.
  - What it did: After 20 seconds it showed 50, 10, 30, 40 and "30 points too many", which she never entered. "Scale to 100" then saved 38, 8, 23, 31 over her points.
  - In that drag, the line about the earlier case also goes and then comes back, which NOTES.md says it doesn't.

### For the owner to decide
- **A full server stops the cases that are under way.** NOTES.md accepts that it "refuses new cases". With STET_MEMORY=128M, about 470 of the largest drafts filled it, which is ten accounts' worth. Other people's saving, submitting and accepting were then refused too, with "This site has no room to save that". Signing in and reading still worked.
- **A mediator can have the same name as a side.** If a mediator called Ann proposes terms, Bo reads "Proposed by Ann" and "Ann proposed terms", just as if the side called Ann had offered them.
- **The warning before submitting can be out of date.** If Bo submits while Ann's confirmation is open, it still says "You can take them back until Bo submits". Her points are locked and shown as soon as she confirms.
- **"The earlier case" can mean two cases on one screen.** Ann changes her points to 0, 10, 30, 60 in a copy, which is closed and copied again. The line says that those are from the earlier case, but the link with those words opens the first case, where she had 50, 10, 30, 10.
- **Setting points with the arrow keys is slow on a slow network.** With 300 ms of delay, 80 presses held up a submission, or a move to another screen, for 21 seconds. Nothing was lost.
- **Two of the accepted limits were tried, and are as NOTES.md says.** mia@ named mia+bo@ as a side and read Ann's points, and she closed a case after Ann had accepted.

### Also tried, with no bug found
- Against a separate model in exact fractions: 160 settlements of 2 to 20 issues, many with ties and zeros, and 200 settings of the page's example.
- A stranger, a repeated call, an acceptance racing a proposal and a closing, a killed server, and a data file cut short, which it warns of.
- Addresses in other capitals, odd numbers in the boxes, odd and largest amounts, blank-looking terms, and markup in the largest case at a phone's width.
- The list changing under an open confirmation, canceled forms, the printout, and Back after signing out.
- Leaving, signing out or going to another copy while points are still being saved. After 30 seconds offline, unsaved numbers are dropped, and the page says so.

Not tried: a real mail relay, resetting a password, and data from an older release.
