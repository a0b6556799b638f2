# Notes

## Rules that must always hold

- A level beneath a recorded burial is never counted as available, and nobody is buried in it.
- No two people are buried in the same place, and nobody in a place that the grave doesn't have.
- A grave never has more places promised than remain, for coffins or for urns.
- A promised place is only lost when that person is buried, or when the holder releases it and the
  release is recorded. No shallow burial, change of size, correction or strike-out gets round that.
- No burial that's recorded or corrected fulfills a promise that was made on a later day.
- Only a grave's holder names the people for whom places are kept, or declines to release one.
- A grave's burials, size and reference never change without an email being queued for its holder,
  if it has one.
- A holder sees only their own graves, and can't tell another grave from one that doesn't exist.
- The app shows nobody outside the staff another person's email address.
- Only staff register graves and record burials. Only an admin strikes a burial out.
- Nobody makes themselves a grave's holder, and only an admin takes a grave from its holder.
- A person's name doesn't change while they hold a grave.
- Every change to a grave is in its history, which says what changed, who did it and when. The
  history is never altered, and a grave is never deleted.

## Other rules

### Who may do what
- **A holder** sees their graves, with the burials, promises and history of each. They keep places,
  release them, and may decline a request for a release.
- **Staff** see every grave. They register and amend graves, name the holder of a grave that has no
  holder and no promises, record and correct burials, ask holders for releases, and invite and
  disable holders.
- **An admin** is staff who may also transfer a grave, strike out a burial and give roles.
- Someone on the staff may hold their own family's grave, if a colleague names them.
- Only the holder, signed in as themselves, records a release. None is taken on paper, so a holder
  needs an email address.
- Nobody joins by themselves. A visitor sees only the sign-in form.

### Graves
- A grave has up to 6 coffin levels and up to 12 urn places, and at least one place in all.
- Levels are numbered from the surface down, so level 1 is the shallowest.
- An urn closes no level. Urn places are counted separately, and a level is never traded for them.
- No two graves have the same plot reference, whatever its capitals, spaces or invisible
  characters. So "A 1 11" and "A 11 1" count as one, and a row and plot are written "A 1/11".
- A grave's size can be amended, but not so that a burial or a promise loses its place.
- A grave has one holder, or none on record. A transfer needs a reason, but no second person and no
  wait. The promises stay, as does a waiting request or a refusal. The new holder sees the whole
  history, and the former one sees nothing.
- A grave's history is shown and printed 200 entries at a time.
- The history puts "(you)" after the author of each entry that the reader's own account made, and
  shows staff each author's email address. If someone else's name has "(you)" in it, it's followed
  by "(another account)".
- The register's totals count only free places, which are neither closed off nor promised.
- While someone holds a grave, their invitation can be sent again, but not deleted or put in another
  name. A disabled account can't be given a grave.

### Promises
- A promise is for a coffin level or an urn place, and not for a particular one. The drawing puts
  promises in the deepest open levels, in the order that they're listed.
- A holder can't keep a second place in a grave under the same name, whatever its capitals, spacing
  or apostrophes. A namesake is told apart by a middle name or a year of birth. A strike-out
  restores its promise even if that name is in use, so one person can have two places until the
  holder releases one.
- No place can be kept in a grave that has changed 200 times in the last 24 hours, so that nobody
  can fill the server with history. That never holds up a release or a burial.
- A promise is only fulfilled by the kind of burial that it was for. If someone who was promised a
  coffin level is cremated, their urn takes a free place, and the holder releases the level.
- A request for a release changes nothing until the holder answers it. Staff may withdraw one, or
  ask again after it's declined.
- A holder whose account is disabled can't be asked. Staff are told that it has to be enabled, or
  the grave transferred.

### Burials
- A shallow burial that closes a level which a promise needs is refused until the holder has
  released a place, even if it has already happened.
- A shallow burial that closes only levels which nobody was promised is recorded once staff confirm
  that those will be lost.
- The holder is told of a burial in a free place, or of an amendment, and needn't agree to it.
- A burial can't be dated in the future, nor a coffin before the one beneath it. So old burials are
  entered deepest first.
- A promised burial can be dated the day of its promise, at the cemetery, or later. The refusal
  gives that day, and says to enter a namesake as someone else. A promise that a strike-out restores
  keeps its first day.
- A burial that's already saved with a date before its promise stays as it is. It can only be
  corrected to that day or later, so a namesake's takes a strike-out.
- Staff may correct a burial's date, and its name unless it fulfilled a promise. That needs no admin
  and no reason. Its place can't be corrected, so that takes a strike-out.
- Striking out is for an entry that was made in error, and needs a reason. It reopens the place, and
  restores the promise that the burial had fulfilled. A coffin with another above it can't be struck
  out until that one has been.
- If a grave has changed since someone's screen showed it, their burial, strike-out or transfer is
  stopped, and they're asked to look again.

### Email to a holder
- A holder is emailed when a release is asked for, when they take over a grave with a request
  waiting, and when a grave is taken from them. No email has names in it.
- They're emailed once for each burial that's recorded, corrected or struck out, and each amendment
  of the reference or the size. Its subject is "The record of your family grave has changed". It
  links to the grave, and says to contact the office if the change is unexpected.
- There's none for a change that's refused or changes nothing, or for an amendment of just the
  family name or the location.
- It goes to whoever held the grave at the change, even if their account is disabled.
- Mail being down never holds up a change. An email is tried for three days, unless the relay
  refuses it or the person's invitation is deleted.
