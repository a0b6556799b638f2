# Places in the Family Grave

A cemetery's register of the places promised in family graves. Staff record graves and burials, and each grave's holder names the people for whom places are kept. The app draws every grave in section and shows what remains. Before a shallow burial, it shows which levels would be closed off. If a promise needs one of them, the burial waits until the holder has released it.

NOTES.md has the rules, who may do what, and four open questions for the owner.

## Starting it

    ADMIN_EMAIL=you@example.com ADMIN_PASSWORD=a-long-password stet run --watch

Open http://127.0.0.1:8081 and sign in as that admin. Register a grave, invite a relative under People, and name them as its holder. `stet run` prints each email, so you can follow the invitation's link yourself. With no settings the server starts too, but nobody can sign in. It needs Node 22.15 or later.

    stet prove              # proves the claims, in a minute or two
    stet test --scripts     # runs the tests, and the scripts in test/, one of which needs Python 3
    stet accept             # records the saved types, after they change

## What's proved, and what's only tested

These are proved of the counting that the server and the page share:
- A level beneath a recorded burial is never counted as remaining. A coffin leaves exactly the levels above it, and an urn takes one urn place and no level.
- There's room for a new promise exactly when fewer places of its kind are promised than remain.
- The forecast behind the warning shows a shortfall exactly when a burial would leave too few places for the promises. The warning's words and the drawing are only tested.

These are proved for every change that the server can make, and checked again as each is saved:
- No grave comes to have more places promised than remain. Burials and amendments keep this by testing their own result, so for those it's a check on every call.
- A place stops being kept only when a burial is recorded in that person's name, or when the holder's own release goes in the history.
- Only the holder promises a place, though an admin's strike-out restores one.
- No burial is added in a place that's taken, or beneath another.
- Only staff register or amend a grave or record a burial, and only an admin strikes one out.
- Only an admin takes a grave from its holder, and nobody makes their own account the holder.
- Every change to a grave adds an entry to its history, in its author's name. No entry is altered, and no grave is deleted. Apart from releases, what the entries say is only tested.

It's also proved that the one function which opens a saved grave for a query refuses anyone but its holder and staff. That each query passes it the real caller, and that nothing else gives a grave away, is only tested.

The rest is only tested too: that fair requests succeed and do what was asked, the rules about dates and corrections, the confirmation of lost depth, the register's search and totals, mail, and all of the page. The tests include races, lost replies, crashes and 10,000 graves. The proofs trust Stet's store and its sign-in.

The app can't tell that two accounts are one person. A dishonest admin could transfer a grave to a second account of their own, and release its places. That would be in the history, and the former holder is emailed. Any admin can demote or disable another. The first is called "Admin" in the history, so use it to invite the others by name.

## Where things are

- share/ has the counting: ground.stet for places and burials, plot.stet for promises, and section.stet for the drawing.
- src/ is the server. state.stet has the data, state_rules.stet the rules, and access.stet who may do what.
- site/ is the page, which starts in site/src/app.stet. It uses Stet's look, data tables, dialogs, toasts and searchable select. It leaves out the tabs, so that a grave reads and prints as one page.

## Putting it online
Stet's pages are experimental.

For a hosting service, run `stet release --verify --target x86_64-linux-gnu` and then `stet deploy docker`, which adds a Dockerfile and out/backup. Ship everything in out/, and give it these settings. `stet doc DEPLOY BACKUPS` has the rest.
- HOST=0.0.0.0 serves other machines, and PORT is 8080 by default. HOSTS lists the names that people call it by, separated by commas, such as notes.example.com or a router's nas.lan or nas.fritz.box. The server refuses any other, apart from an address or a local name such as localhost.
- STET_BEHIND_PROXY=https says that a proxy in front of it handles TLS. With no proxy, as on a local network, set it to `none`. Passwords and cookies then travel unencrypted.
- DATA is the folder that it saves in, which has to be on a disk that lasts. After the first start, set DATA_THERE=1, so that it won't start empty if that disk is missing. Back it up with `out/backup --from FOLDER --to NEW_FOLDER`, and never with cp.
- ADMIN_EMAIL and ADMIN_PASSWORD add an admin. Use an address that's yours, since its mail can reset the password. If no admin can sign in, a new address adds another.
- TZ is the cemetery's time zone, such as Europe/London. It decides what today's date is, and so which burials are in the future.
- SMTP is the mail relay's HOST:PORT, and SMTP_LOGIN is user:password@HOST if it needs a login. MAIL_FROM is the sender's address, and SITE_URL is where a mail's links lead. Nobody can be invited without mail.
