# Settle the Whole List

Two business partners or housemates have several disagreements, and a mediator writes them down. Each side privately spreads 100 points over the list. The app then proposes a settlement that gives both the same number of their own points, by Brams and Taylor's adjusted winner method. It shows its working, and there's an agreement once both accept. NOTES.md has the rules, and the questions that the brief left open.

    stet run --watch    # serves it at http://127.0.0.1:8081, and prints the mail that it would send
    stet test           # runs the tests. Both commands need Node 22.15 or later
    stet prove          # proves the claims

"How it works" has an example that needs no account. For a real case, join as three people in separate browser profiles, with the codes that the server prints. Anyone can mediate, and there's no admin.

## What's proved
For any points (share/settlement.stet and share/fairness.stet):
- Both sides get exactly equal points, and at most one issue is divided.
- If both spread 100 points, neither gets fewer than 50.
- An issue is never first awarded to the side that valued it less.
- No swap of part of one issue for part of another would leave both better off.

For every mutation (src/state.stet and src/rules.stet). These are checked on every change too:
- Only the mediator writes or sends the list, or closes the case. Once it's sent, the case can't be deleted and its people can't change.
- Nobody saves points, submits or answers for someone else. The mediator can only undo a submission by taking the list back.
- The list never changes under submitted points.
- The second submission saves a settlement with equal points. After that, neither it nor the points ever change.
- An answer is final. A case counts as agreed exactly when both sides have accepted (src/mediation.stet).

About secrecy (src/secrecy.stet and src/main.stet):
- Until both have submitted, one side's points make no difference to what the query for a case sends anyone else.
- Only two functions can look inside saved points. One reads the caller's own, and the other gives nothing until both have submitted.

The proofs are about calls that return, and they trust Stet's store and sign-in.

## What's only checked or tested
- That a settlement is made from the 100 points that each side submitted is checked on every change.
- That the other queries and the refusals keep points secret is tested, by playing a case twice with different points and comparing the replies. Keeping strangers out of a case is tested on each route.
- The order of the shifts, the handling of ties, the limits, the mail, and that allowed actions succeed are only tested. So is all that the screens show, including their rounding. The tests include stale screens, races, lost replies and crashes.

Whoever runs the server can read its files, and so the points.

## Finding your way
- share/ has the method, which runs on the server for a case and in the browser for the example.
- src/ is the server. Start at mediation.stet, for what a case is. actions.stet and access.stet say who may do what and when.
- site/ is the page, which starts in site/src/app.stet.
- `stet test --scripts` also runs test/, which tries the built server. That needs Python 3 and Chromium.
- After changing a saved type, run `stet accept`, and commit saved/.

The page uses Stet's look, icons, dialogs, tabs, sortable list and data table. It leaves out toasts, since each action's result stays on the screen; relative times, since a printed agreement needs dates; and avatars, whose colors would be confused with the two sides'.

## Putting it online
Stet's pages are experimental, and `stet doc KNOWN.pages` lists their known bugs.

For a hosting service, run `stet release --verify --target x86_64-linux-gnu` and then `stet deploy docker`, which adds a Dockerfile and out/backup. Ship everything in out/, and give it these settings. `stet doc DEPLOY BACKUPS` has the rest.
- HOST=0.0.0.0 serves other machines, and PORT is 8080 by default. HOSTS lists the names that people call it by, separated by commas, such as notes.example.com or a router's nas.lan or nas.fritz.box. The server refuses any other, apart from an address or a local name such as localhost.
- STET_BEHIND_PROXY=https says that a proxy in front of it handles TLS. With no proxy, as on a local network, set it to `none`. Passwords and cookies then travel unencrypted.
- DATA is the folder that it saves in, which has to be on a disk that lasts. After the first start, set DATA_THERE=1, so that it won't start empty if that disk is missing. Back it up with `out/backup --from FOLDER --to NEW_FOLDER`, and never with cp.
- SMTP is the mail relay's HOST:PORT, and SMTP_LOGIN is user:password@HOST if it needs a login. MAIL_FROM is the sender's address, and SITE_URL is where a mail's links lead. Without these the server starts, but nobody can join. To try a build on your own machine, SMTP=log prints the mail instead.
