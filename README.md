# Places in the Family Grave

This web app is a cemetery's register of the places promised in family graves. Staff record graves and burials, and each grave's holder names the people for whom places are kept. Staff also book funerals, which hold their places, and have a diary of them with a digging order for each.

Levels are numbered from the surface down, and a coffin closes off every level beneath it. So the app draws each grave in section, and warns before a shallow burial. If nobody was promised the levels that would be lost, staff only have to confirm. If a promise needs one, the burial can't be recorded until the holder has released a place.

Nobody joins by themselves, and a visitor can only sign in. Staff invite each holder, who therefore needs an email address. NOTES.md has the other rules.

## An example

You need Stet, and Node 22.15 or later. This starts the app with an empty register, which it saves in the folder data/:

    ADMIN_EMAIL=you@example.com ADMIN_PASSWORD=a-long-password stet run

Open http://127.0.0.1:8080, and sign in with that address and password. You'll play the office in this window, and a relative called Ann in a private one.

1. **Register a grave.** Press "Register a grave". Enter the plot reference A 1, the family name Hale, 2 coffin levels and 0 urn places, and press "Register".
2. **Invite Ann.** Under "People", press "Invite someone", and invite Ann Hale at ann@example.com. The terminal prints her email. Open its link in a private window, choose a password, and sign in there as Ann.
3. **Name her as the holder.** In the office, open A 1 from the register and press "Name the holder". Choose Ann Hale, and press "Record the holder".
4. **Keep a place.** As Ann, press "Open this grave" and then "Keep a place". Enter May Hale, and press "Keep this place". Level 2 is now drawn as kept for her.
5. **Try a shallow burial.** In the office, press "Record a burial". Choose "Someone else, in a coffin level", enter Joe Hale, and choose "Level 1". You're warned:

   > A burial in level 1 closes off level 2. The grave would have 0 coffin levels left, with 1 still kept for May Hale.
   >
   > It can't be recorded until Ann Hale has released 1 place.

6. **Ask for a release.** Press "Ask about May Hale", give a reason, and press "Send the request". The place stays kept unless Ann agrees.
7. **Release the place.** As Ann, read the request on the grave's page. Press "Release", and then "Release this place".
8. **Record the burial.** The office's warning now says only that this isn't the deepest level. Tick "I understand that this depth will be lost", and press "Record this burial". The grave has changed since you opened the form, so you're asked to look again. Press it once more.

Joe Hale is now drawn in level 1, and level 2 is closed off. src/first_grave.tests plays these same steps.

## What's proved, and what's only tested

These are proved of the server, and of the counting that the page shares with it:
- A level beneath a burial is never counted as remaining, and an urn closes no level. The counting behind the drawing, the register's totals and the warning before a burial agrees with that.
- No grave comes to have more places promised than remain, and no change takes a booked funeral's place. Most changes test their own result for these two, so there they're checked on every call.
- A place stops being kept only by a burial in that person's name, or by the holder's recorded release.
- Nobody is buried in a place that's taken, or beneath a burial. No burial is given a date before 1500, or before the day of the promise that it fulfills.
- No burial is recorded or funeral booked over an empty level, and no funeral is booked or moved to overlap another, unless the call says that staff confirmed it.
- Only the holder promises a place, though a strike-out restores one. Only staff register or amend a grave, book a funeral or record a burial. Only an admin strikes one out, or takes a grave from its holder.
- Every change to a grave adds an entry to its history, with its author and time, and no entry is altered. If its burials, size, reference or bookings change, an email is queued for any holder that it has.
- For someone outside the staff, the calls in src/privacy.stet refuse another family's grave as if it didn't exist, and leave the overlaps out of their own grave's history.

The rest is only tested. That includes the whole page and what its forms send, that fair requests succeed, and that no other call gives anything away. It also includes which names count as the same, the other rules about dates, the search, the accounts and the delivery of mail. That no grave is given another's reference is checked as each change is saved, but isn't proved. The proofs trust Stet's store and its sign-in, and say nothing of what a reply's timing reveals.

    stet prove --thorough                         # proves the claims, in a few minutes
    stet test --scripts                           # runs the tests, and the scripts in test/, one of which needs Python 3
    stet test --browser src/phone.tests           # checks the layout on a phone and on paper, in Chromium
    stet test --browser src/right_to_left.tests   # checks what's drawn after a name in Arabic or Hebrew

## What to watch for

**The app has to trust the staff.**
- A false size, reference, burial or date can get round a promise. The history and the holder's email are the safeguards.
- Any staff can disable a holder, who then can't sign in to look. That makes no entry and sends no email.
- An admin could pass a grave to a second account in the holder's name, and release its places. The holder is emailed, and if they get the grave back, the release has no "(you)" beside it.
- Any admin can demote or disable another. The first is called "Admin" in the history, so use it to invite the others by name.

**Mail may not reach a holder, or be clear to them.**
- An email is given up after three days, or at once if the relay refuses it, even for a full mailbox. Only the server's log says so. A crash can send one twice.
- The invitation doesn't mention the cemetery or a grave, and the email about a transfer doesn't say which grave was taken.
- A request still reads "Waiting for the holder" if they've since been disabled, or their invitation has expired. People shows an expired invitation as just "Invited".

**The office has to notice some things itself.**
- A shallow burial that has already happened still waits for its release. Until it's recorded, the levels beneath it count as remaining.
- "Zoë Hale" and "Zoe Hale" count as two people, and "B-2" and "B2" as two plots. Nothing points out doubles that are already saved.
- A place can be kept for someone who is already booked as "Someone else". Recording that funeral gives no hint, and leaves the place kept.
- The form that changes a booking can lose its place if you try the other kind of place and come back.
- Plots sort by their spaces, so "Q2" comes after "Q 10". The diary has no search.
- A note's line breaks aren't shown, even on a digging order. An email address that's typed in a name, a note or a reason is shown to the holder.
- A staff printout is for the office's own use, since its history has overlaps with other families' funerals and each author's email address. A holder can print their own page, which has neither.

## Where things are

- share/ has the counting that the server and the page both use. plot.stet is the place to start.
- src/ is the server. state.stet has the data, state_rules.stet the rules that every change has to pass, and access.stet who may do what. Each feature's calls have a file of their own, such as burials.stet.
- site/ is the page, which starts in site/src/app.stet. It uses Stet's look, data tables, dialogs, toasts and searchable select. It leaves out the tabs, so that a grave reads and prints as one page.

AGENTS.md says what to keep in mind as you change them.

## Putting it online
Stet's pages are experimental.

For a hosting service, run `stet release --verify --target x86_64-linux-gnu` and then `stet deploy docker`, which adds a Dockerfile and out/backup. Ship everything in out/, and give it these settings. `stet doc DEPLOY BACKUPS` has the rest. Neither the Dockerfile nor out/backup has been tried for this app.
- HOST=0.0.0.0 serves other machines, and PORT is 8080 by default. HOSTS lists the names that people call it by, separated by commas, such as notes.example.com or a router's nas.lan or nas.fritz.box. The server refuses any other, apart from an address or a local name such as localhost.
- STET_BEHIND_PROXY=https says that a proxy in front of it handles TLS. With no proxy, as on a local network, set it to `none`. Passwords and cookies then travel unencrypted.
- DATA is the folder that it saves in, which has to be on a disk that lasts. After the first start, set DATA_THERE=1, so that it won't start empty if that disk is missing. Back it up with `out/backup --from FOLDER --to NEW_FOLDER`, and never with cp.
- ADMIN_EMAIL and ADMIN_PASSWORD add an admin. Use an address that's yours, since its mail can reset the password. If no admin can sign in, a new address adds another.
- TZ is the cemetery's time zone, such as Europe/London. It decides what today's date is, and so which burials are in the future, which funerals can be booked or are overdue, and on which day each promise was made.
- SMTP is the mail relay's HOST:PORT, and SMTP_LOGIN is user:password@HOST if it needs a login. MAIL_FROM is the sender's address, and SITE_URL is where a mail's links lead. Without mail, nobody can be invited, and no holder is told of a change.
