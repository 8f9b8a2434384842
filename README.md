# Settle the Whole List

This web app helps two business partners or housemates settle several disagreements at once. A mediator writes the list, and each side privately spreads 100 points over it. The app then works out a settlement that gives both sides the same number of their own points, by Brams and Taylor's adjusted winner method. It's an agreement once both accept.

## From joining to agreement
Start the app with this command, which needs Node 22.15 or later, and open http://127.0.0.1:8081.

    stet run --watch

In this example, Mia mediates between Ann and Bo, who are winding up a bakery. Give each of them a separate browser profile.

1. Each presses "Create an account" and joins, as mia@example.com, ann@example.com or bo@example.com. The server prints the mail that it would send, which has the code that they need.
2. Mia presses "Mediate a case", calls it "The bakery", gives Ann's and Bo's names and addresses, and presses "Start the list".
3. She adds the four issues below, and presses "Send the list".
4. Ann and Bo each open the case, enter these points, and press "Submit my points".

   | Issue | Ann | Bo |
   |-|-:|-:|
   | The name | 50 | 16 |
   | The van | 10 | 9 |
   | The oven | 30 | 20 |
   | The lease | 10 | 55 |

5. All three now see the settlement. **Ann gets the name and 68% of the oven. Bo gets the van, the lease and 32% of the oven. Each has 70.4 points.** "Step by step" shows why: Ann starts ahead by 90 to 55, so the van shifts to Bo, and then part of the oven does.
6. Any of them can press "Propose terms" to say how the oven is shared. Mia proposes a buy-out in which Ann keeps it, valued at € 5000, and the app works out that Ann pays Bo € 1,600.00.
7. Ann and Bo each press "Accept". The case is now agreed, and they can print it.

If a side declines, or Mia closes the case, she can press "Start again with this list", and each side's points are carried over to the copy.

Mia can also write down what each side wants, and wants go by name. If she edits a draft so that either name is on the other side, every issue's two wants change places. Any other edit leaves them. So if she exchanges only the addresses, or swaps the sides and renames both at once, she has to correct the wants by hand.

NOTES.md has the other rules and the known limits.

## What's proved
`stet prove` proves these things of the method, for any points:
- It gives a settlement in which both sides have equal points and at most one issue is divided. If both spread 100 points, neither gets fewer than 50.
- Each issue first goes to whoever valued it more, and each tie to the side that's behind. Issues then shift from the side that's ahead, most alike first.
- No swap of part of one issue for part of another would leave both better off.

It proves these of every change that the server saves:
- Only the mediator writes or sends the list, or closes the case. Once it's sent, the case can't be deleted, and its people can't change.
- If the sides' names were different, editing the details never changes the saved wants of someone who keeps theirs.
- No case is given a new title or side's name with a control character, or a new currency with one of those or a digit.
- Nobody saves points, submits, proposes or answers for someone else.
- A submission has exactly 100 points, which that side saved in that case, and the list doesn't change while it stands.
- The second submission saves the method's settlement for those points. After that, neither it nor the points change.
- Terms are only proposed for a divided issue that's on offer, and never by a side that has accepted. Their two parts add up to the whole, and each is more than nothing and within half a hundredth, or half a day, of its share.
- An answer is final, except that new terms make an acceptance lapse. A case is agreed exactly when both sides have accepted since its last proposal.
- An answer or a proposal is refused unless its page says that it showed the latest terms.
- A case that's closed, declined or agreed never changes again.
- Points are only carried when a copy is first sent, and a side only gets those that the same address had in the ended case.
- Nothing that's added takes a person past 50 drafts, 200 steps a day, or ten proposals in a case.

It proves these about secrecy:
- A case and its history open only for its mediator, and for its sides once it's been sent. It's in nobody else's list.
- Until there's a settlement, a side's saved or carried points make no difference to what anyone else gets by opening a case, its history or their list, or by saving their own points.
- A submission is never refused once it has read the other side's points, so nobody can look and then back out.
- The wording of a mail about a case doesn't depend on any points or terms.

The proofs about the server cover calls that return, and they trust Stet's store and sign-in. They don't cover how long a reply takes, or whoever runs the server, who can read its files. Data from another release is only checked for submissions of 100 points, and for settlements that have those points.

## What's only tested
`stet test` runs the tests, some of them in Chromium. With `--scripts`, it also takes the largest case through the built server, which needs Python 3. These things are tested and not proved:
- Each fair move works and saves what was asked for, including starting again. Generated cases are played against a model, and there are tests of races, lost replies and crashes.
- The screens and the printout show the right things, and the page says truly which terms it showed. Touch is emulated, and no real phone or other browser has been tried.
- The replies to other actions give no points away, and nothing from one case shows up in another. That leaves out setting a forgotten password.
- Each mail reaches the right people, with nothing added.
- A case's three addresses differ, a stale list is refused, amounts are read and halves are rounded as NOTES.md says, and the other limits hold.
- The helpers that the proofs rely on are right. They add up a side's points, count drafts and steps, find control characters and digits, and say which names are the same.

## Working on it
AGENTS.md says where things are. The page uses Stet's look, icons, dialogs, tabs, sortable list and data table. It leaves out toasts, since each result stays on the screen; relative times, since a printed agreement needs dates; and avatars, whose colors would be confused with the sides'.

## Putting it online
Stet's pages are still experimental. Run `stet release --verify --target x86_64-linux-gnu` and then `stet deploy docker`, which adds a Dockerfile and out/backup. Ship everything in out/, with these settings:
- HOST=0.0.0.0 serves other machines, and PORT is 8080 by default. HOSTS lists the names that people call the server by, separated by commas.
- STET_BEHIND_PROXY=https says that a proxy handles TLS. With no proxy, set it to `none`, and passwords then travel unencrypted.
- DATA is the folder that it saves in, on a disk that lasts. After the first start, set DATA_THERE=1, so that it won't start empty if that disk is missing. Back it up with `out/backup --from FOLDER --to NEW_FOLDER`, and never with cp.
- SMTP is the mail relay's HOST:PORT, and SMTP_LOGIN is user:password@HOST if it needs one. MAIL_FROM is the sender's address, and SITE_URL is where a mail's links lead. Nobody can join without mail.
- Cases are kept in memory, at up to about 240 KB each. Keep them under half of STET_MEMORY, or of the machine's memory.
