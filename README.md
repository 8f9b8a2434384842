# Settle the Whole List

Two business partners or housemates have several disagreements, and a mediator writes them down. Each side privately spreads 100 points over the list. The app then proposes a settlement that gives both the same number of their own points, by Brams and Taylor's adjusted winner method. It shows its working, and there's an agreement once both accept. NOTES.md has the rules, and the questions that the brief left open.

    stet run --watch    # serves it at http://127.0.0.1:8081, and prints the mail that it would send
    stet test           # runs the tests. Both commands need Node 22.15 or later
    stet prove          # proves the claims

"How it works" has an example that needs no account. For a real case, join as three people in separate browser profiles, with the codes that the server prints. Anyone can mediate, and there's no admin.

## What's proved
The method, for any points (share/settlement.stet, share/method.stet and share/fairness.stet):
- It always gives a settlement. Both sides get exactly equal points, and at most one issue is divided.
- Each issue first goes to whoever valued it more, and each tie to the side that's behind.
- Issues only shift from a side that's ahead, starting with the most alike, and the earlier of equals. The one that's divided is the next in line.
- The shifts that "Step by step" replays are exactly the issues that changed hands, in that order.
- If both spread 100 points, neither gets fewer than 50.
- No swap of part of one issue for part of another would leave both better off.

The saved data, for every mutation (src/state.stet, src/rules.stet and src/invariants.stet). The rules are checked on every change too, and no change may skip its proof:
- Only the mediator writes or sends the list, or closes the case, and nobody else can take over a draft. Once it's sent, the case can't be deleted and its people can't change.
- Nobody saves points, submits or answers for someone else. The mediator can only undo a submission by taking the list back.
- A side that has submitted has exactly 100 points on the list's issues, and neither the list nor the case's details change under them.
- The second submission saves the settlement that the method gives for the two sides' points, so it's equal, and each gets at least 50. After that, neither it nor the points ever change.
- An answer is final. A case counts as agreed exactly when both sides have accepted (src/mediation.stet).
- A case that's closed, declined or agreed never changes again, so nobody can reopen it or submit in it.
- A new case is a draft, and leaves its mediator with at most 50. Nobody adds more than 200 steps a day to the histories.

Secrecy (src/secrecy.stet, src/access.stet, src/points.stet, src/case_mail.stet and src/main.stet):
- Asking for a case or its history works for its mediator, for its sides once it's been sent, and for nobody else. Nor is it in anyone else's list. The steps that are read for a history are all that case's own.
- Saving points, or submitting first, puts them in none of the app's tables but the ballots.
- A side's ballot makes no difference to what anyone else gets from the three queries about cases, or from saving their own points. That includes refusals, and holds whatever has happened to the case. So only a settlement can show them.
- Only showing a case, saving points and submitting can read a ballot. Submitting gets nothing until both have submitted, and never refuses once it has looked.
- The letters about a new stage depend only on that stage, who brought it about, and the case's id, people and details, so they can't have points in them.

Where the proofs stop:
- Apart from the method's, they're about calls that return, and they trust Stet's store and sign-in. They say nothing of how long a reply takes.
- A start checks the rows that another release saved for the 100 points, and that each settlement has the points that were submitted. It doesn't check the other rules, so an old settlement stands if the method changes.
- The secrecy proofs name each query, so a new one has to be added to them. An export could also get at points by calling one of the three that read ballots. None does, and only the tests would notice.

## What's only tested
- That each fair move succeeds, and saves what was asked for. Generated cases are played against a model (src/actions.tests).
- That the other mutations' replies give nothing away, such as whether a side has saved anything. A case is played twice with different points, which are saved, submitted, taken back, kept through a revised list, or left in a case that's closed or started again (src/access.tests). That leaves out setting a forgotten password. Keeping strangers out of the mutations is tested on each route.
- Sending the mail. The tests compare the recipient, the subject and the whole text of each kind of mail about a case.
- That a case has three different people, that a stale screen is refused, and the other limits. So is that a query needs room for only one whole case at a time.
- Adding up the points that a side holds, which the method's claims share with its code. The method is compared with a separate version, done as on paper.
- All that the screens show, including their rounding and that the points on a side's screen are the ones that are saved, and what happens in races, lost replies and crashes.

Whoever runs the server can read its files, and so the points.

## Finding your way
- share/ has the method, which runs on the server for a case and in the browser for the example.
- src/ is the server. Start at mediation.stet, for what a case is. actions.stet and access.stet say who may do what and when.
- site/ is the page, which starts in site/src/app.stet.
- `stet test --scripts` also runs test/, which tries the built server. That needs Python 3 and Chromium.
- After changing a saved type, run `stet accept`, and commit saved/.

The page uses Stet's look, icons, dialogs, tabs, sortable list and data table. It leaves out toasts, since each action's result stays on the screen; relative times, since a printed agreement needs dates; and avatars, whose colors would be confused with the two sides'.

## Putting it online
Stet's pages are experimental, and `stet doc KNOWN.pages` lists their known bugs.

For a hosting service, run `stet release --verify --target x86_64-linux-gnu` and then `stet deploy docker`, which adds a Dockerfile and out/backup. Ship everything in out/, and give it these settings. `stet doc DEPLOY BACKUPS` has the rest.
- HOST=0.0.0.0 serves other machines, and PORT is 8080 by default. HOSTS lists the names that people call it by, separated by commas, such as notes.example.com or a router's nas.lan or nas.fritz.box. The server refuses any other, apart from an address or a local name such as localhost.
- STET_BEHIND_PROXY=https says that a proxy in front of it handles TLS. With no proxy, as on a local network, set it to `none`. Passwords and cookies then travel unencrypted.
- The cases are kept in memory, at up to about 170 KB each. Keep them under half of STET_MEMORY, or of the machine's memory, since a new release may copy them all as it first starts.
- DATA is the folder that it saves in, which has to be on a disk that lasts. After the first start, set DATA_THERE=1, so that it won't start empty if that disk is missing. Back it up with `out/backup --from FOLDER --to NEW_FOLDER`, and never with cp.
- SMTP is the mail relay's HOST:PORT, and SMTP_LOGIN is user:password@HOST if it needs a login. MAIL_FROM is the sender's address, and SITE_URL is where a mail's links lead. Without these the server starts, but nobody can join. To try a build on your own machine, SMTP=log prints the mail instead.
