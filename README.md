# Settle the Whole List

Two business partners or housemates have several disagreements, and a mediator writes them down. Each side privately spreads 100 points over the list. The app then proposes a settlement that gives both the same number of their own points, by Brams and Taylor's adjusted winner method. It shows its working. If it divides an issue, any of the three can propose terms for that: a buy-out, a split of money, turns, or their own words. There's an agreement once both sides accept the settlement and the latest terms. If a case is declined or closed, the mediator can start again with its list, and each side's points are carried over. NOTES.md has the rules and the known limits.

    stet run --watch    # serves it at http://127.0.0.1:8081, and prints the mail that it would send
    stet test           # runs the tests, some in Chromium. Both commands need Node 22.15 or later
    stet prove          # proves the claims

"How it works" has an example that needs no account. For a real case, join as three people in separate browser profiles, with the codes that the server prints. Anyone can mediate, and there's no admin.

What each side wants goes by their name. If an edit of a draft puts either name on the other side, every issue's two wants change places. Any other edit leaves them where they are. So a mediator who exchanges only the addresses, or swaps the sides and renames both at once, has to correct the wants by hand. Carried points go by address.

## What's proved
The method, for any points (share/settlement.stet, share/method.stet and share/fairness.stet):
- It always gives a settlement. Both sides get exactly equal points, and at most one issue is divided.
- Each issue first goes to whoever valued it more, and each tie to the side that's behind.
- Issues only shift from a side that's ahead, starting with the most alike, and the earlier of equals. The one that's divided is the next in line.
- The shifts that "Step by step" replays are exactly the issues that changed hands, in that order.
- If both spread 100 points, neither gets fewer than 50.
- No swap of part of one issue for part of another would leave both better off.

A case, whatever anyone asks the server to do (src/state.stet, src/rules.stet and src/invariants.stet). These rules are also checked on every change, and no change may skip its proof:
- Only the mediator writes or sends the list, or closes the case, and nobody else can take over a draft. Once it's sent, the case can't be deleted and its people can't change.
- Editing a case's details never changes the saved wants of someone who keeps their name, on either side. That leaves out an older case whose two names count as the same. Which names count as the same is only tested.
- No case is given a new title, issue's title or side's name that has a line break or a control character, and no new proposal has a currency with one of those or a digit. Older text can stay, and be copied. Which characters those are is only tested, and so is the check of an account's name.
- Nobody saves points, submits, proposes or answers for someone else. The mediator can only undo a submission by taking the list back.
- A side that has submitted has exactly 100 points on the list's issues, and neither the list nor the case's details change while those stay submitted.
- The second submission saves the settlement that the method gives for the two sides' points, so it's equal, and each gets at least 50. After that, neither it nor the points ever change.
- An answer is final, except that a new proposal makes an acceptance lapse. A case counts as agreed exactly when both sides have accepted (src/mediation.stet).
- A case that's closed, declined or agreed never changes again, so nobody can reopen it or submit in it.
- A new case is a draft, and leaves its mediator with at most 50. Nobody adds more than 200 steps a day to the histories.

Terms (share/terms.stet, src/rules.stet, src/answers.stet and src/proposals.stet):
- A proposal is only made by the mediator or a side that hasn't accepted, while a settlement that divides an issue is on offer. So no side can undo its own acceptance, given that the three addresses differ, which is only tested.
- Proposals are only ever added, and each of the three makes at most ten in a case.
- The terms never change while an acceptance stands, and proposing never counts as accepting. So in an agreed case, both sides accepted after its last proposal.
- Nobody accepts, declines or proposes from a screen that's behind the latest terms. What's proved is that the server refuses a call that gives the wrong count of proposals. That the page gives the count for the terms that it showed is only tested.
- The two parts that are saved add up to exactly the whole, each is within half a hundredth or half a day of its exact share, and neither is nothing.
- At exactly half, the smaller share rounds up, or the first of equal ones. That's proved of the function that rounds, and only tested of the parts that are saved.

Carrying points over (src/rules.stet, src/invariants.stet and src/decisions.stet):
- A copy is always of its mediator's own ended case, and no case becomes a copy later.
- When a copy is first sent, each side is given exactly the points that the person with that address had in the ended case. Someone who had none is given none, and points are carried at no other time. That "Start again" makes such a copy, and that the points show at the right issues, is only tested.
- Carried points don't count as submitted. A submission and a settlement need points that the side itself saved in that very case.
- Nothing that's done in a copy changes the ended case or its points, including any that were carried there.

Secrecy (src/secrecy.stet, src/access.stet, src/points.stet, src/case_mail.stet and src/main.stet):
- A case and its history open for its mediator, for its sides once it's been sent, and for nobody else. Nor is it in anyone else's list. A history is read from that case's own steps. That nothing else from one case shows up in another is only tested.
- Nobody else sees a side's points until there's a settlement, which takes both submissions. That's proved for opening a case, its history or one's list of cases, and for saving one's own points. None of those replies, not even a refusal, depends on anyone else's saved or carried points. The replies to other actions are only tested.
- Unfinished points, and those of the first side to submit, are saved only in that side's private record, its ballot.
- A ballot is only opened to show a case, to save points or to submit. Submitting opens none until both sides have submitted, and is never refused after that, so nobody can look and then back out.
- Whoever the mediator makes a copy's sides, opening it shows nobody another person's points, or whether they had any. Sending it is never refused once it has begun to carry them. That its history and mail give nothing away is only tested.
- Mail about a case has no points or terms in it. That's proved of each letter as it's worded, which depends only on the kind of step, who took it, the stage that it led to, and the case's id, people and details. That nothing is added on its way out is only tested.

Where the proofs stop:
- The rules about a case say what can't happen. That an action does what was asked, such as saving the very points, terms or answer that were sent, is only tested. So is all that the screens show.
- The limits of 50 drafts and 200 steps trust the indexes that count them. That each draft and step is put in its index is only tested.
- Apart from the method's, the proofs are about calls that return, and they trust Stet's store and sign-in. They say nothing of how long a reply takes.
- When the server starts on data from another release, it checks that each submission has 100 points, and that each settlement has the points that were submitted. It doesn't check the other rules, so an old settlement stands if the method changes.
- The proofs of secrecy, and of refusing a screen that's behind, name the calls that they cover, so a new call has to be added to them. A new one could also get at points by calling one of the three that open ballots. None does, and only the tests would notice.

## What's only tested
- That each fair move succeeds, and saves what was asked for. Generated cases, and copies of them, are played against a model (src/actions.tests).
- That a side's form opens with its carried points, each at the right issue, when the line above it shows, and that carrying adds no step or mail (src/carrying.tests).
- That the other mutations' replies give nothing away, such as whether a side has saved anything. A case is played twice with different points, which are saved, submitted, taken back, kept through a revised list, left in a closed case, or carried over to a copy (src/access.tests). That leaves out setting a forgotten password. Keeping strangers out of the mutations is tested on each route.
- Sending the mail. The tests compare the recipient, the subject and the whole text of each kind of mail about a case.
- That a case has three different people, that a screen with a stale list is refused, that the current terms can't be proposed again, how an amount is read, and the other limits. So is that a query needs room for only one whole case at a time.
- That titles which only look different are refused, and that older cases with text that's now refused can be finished (src/plain_text.tests).
- In Chromium: that a confirmation opens at the real terms, with whatever was typed quoted as its author's (src/own_words.tests); that only setting a slider changes its points (src/sliders.tests); and that the focus stays in view (src/focus.tests). Touch is emulated there, and no real phone or other browser has been tried.
- Adding up the points that a side holds, which the method's claims share with its code. The method is compared with a separate version, done as on paper.
- All that the screens show, including their rounding, the sentence for each kind of terms, the printout, and that the points on a side's screen are the ones that are saved, and what happens in races, lost replies and crashes.

Whoever runs the server can read its files, and so the points.

## Finding your way
- share/ has the method, which runs on the server for a case and in the browser for the example. It also has the terms, whose parts the form works out just as the server does.
- src/ is the server. Start at mediation.stet, for what a case is. actions.stet and access.stet say who may do what and when.
- site/ is the page, which starts in site/src/app.stet.
- `stet test --scripts` also runs test/, which tries the built server. That needs Python 3 and Chromium.
- After changing a saved type, run `stet accept`, and commit saved/.

The page uses Stet's look, icons, dialogs, tabs, sortable list and data table. It leaves out toasts, since each action's result stays on the screen; relative times, since a printed agreement needs dates; and avatars, whose colors would be confused with the two sides'.

## Putting it online
Stet's pages are experimental, and `stet doc KNOWN.pages` lists their known bugs.

For a hosting service, run `stet release --verify --target x86_64-linux-gnu` and then `stet deploy docker`, which adds a Dockerfile and out/backup. Ship everything in out/, and give it these settings. `stet doc DEPLOY BACKUPS` has the rest.
- HOST=0.0.0.0 serves other machines, and PORT is 8080 by default. HOSTS lists the names that people call it by, separated by commas, such as notes.example.com or a router's nas.lan or nas.fritz.box. The server refuses any other, apart from an address or a local name such as localhost.
- STET_BEHIND_PROXY=https says that a proxy in front of it handles TLS. With no proxy, as on a local network, set it to `none`. Passwords and cookies then travel unencrypted.
- The cases are kept in memory, at up to about 240 KB each. Keep them under half of STET_MEMORY, or of the machine's memory, since a new release may copy them all as it first starts.
- DATA is the folder that it saves in, which has to be on a disk that lasts. After the first start, set DATA_THERE=1, so that it won't start empty if that disk is missing. Back it up with `out/backup --from FOLDER --to NEW_FOLDER`, and never with cp.
- SMTP is the mail relay's HOST:PORT, and SMTP_LOGIN is user:password@HOST if it needs a login. MAIL_FROM is the sender's address, and SITE_URL is where a mail's links lead. Without these the server starts, but nobody can join. To try a build on your own machine, SMTP=log prints the mail instead.
