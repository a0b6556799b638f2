# Notes

## Open questions about the spec

1. **May staff go ahead after the warning?** The spec has the app warn before a shallow burial closes
   a level that a promise needs, and also says that staff can't give away a promised place. We take
   the safer reading: the burial is refused until the holder has released a place. So if one has
   already happened against the holder's wishes, the register can't show it until they do.
2. **Can a release be given on paper?** Here it can't. Only the holder, signed in as themselves,
   records a release, since one that staff typed in would prove nothing. A holder therefore needs an
   email address.
3. **Does an urn close the levels beneath it?** We assume not. Urn places are beside the coffin
   shaft, and are counted separately. A coffin level is never traded for urn places.
4. **Does a burial in a place that nobody was promised need the holder's consent?** The spec doesn't
   ask for that, so staff record it, and the holder sees it in the grave's history.
5. **Should a transfer need a second person, or a wait?** Today one admin can invite a second
   address of their own under the holder's name, transfer the grave to it, release a place and
   transfer it back. The history shows names and not addresses, so the release reads as the real
   holder's. The only warning is an email to that holder, and the transfer doesn't wait for it.
6. **Should the holder be told of an amendment or a burial, or have to agree?** They're only in the
   history. So staff can get round a promise with a false record: by adding a level that isn't
   there, by giving the grave another reference and registering the old one afresh, or by recording
   a burial in the promised person's name.
7. **May a burial that's dated before a promise fulfill it?** It can, since a burial may be entered
   late. But staff who enter a grandmother's burial of 1931, and pick her living namesake, end that
   promise with no warning. Only an admin's strike-out brings it back.
8. **Should replacing a burial's name need an admin, or a reason?** Staff can correct a burial that
   wasn't promised into another person's altogether. The history keeps both names.
9. **What should a strike-out do if the holder has kept a new place under the same name?** It
   restores the old promise too, since it may be a namesake's. If it isn't, that person has two
   places until the holder releases one.
10. **What should happen to a request that nobody can answer?** Staff can ask a holder whose account
    is disabled, and a request outlasts its holder. It then says "Awaiting holder" until it's
    withdrawn or someone can answer. A refusal passes to the next holder too.
11. **Do the spaces in a reference ever matter?** We assume not, so a cemetery that numbers by row
    and plot can't have both "A 1 11" and "A 11 1", and has to write "A 1/11".

## Rules that must always hold

- A level beneath a recorded burial is never counted as available, and nobody is buried in it.
- No two people are buried in the same place, and nobody in a place that the grave doesn't have.
- A grave never has more places promised than remain, for coffins or for urns.
- A promised place is only lost when that person is buried, or when the holder releases it and the
  release is recorded. No shallow burial, change of size, correction or strike-out gets round that.
- No burial that's recorded or corrected fulfills a promise that was made on a later day.
- Only a grave's holder names the people for whom places are kept, or declines to release one.
- A grave's burials, size and reference never change without an email being queued for its holder,
  if it has one.
- A holder sees only their own graves, and can't tell another grave from one that doesn't exist.
- The app shows nobody outside the staff another person's email address.
- Only staff register graves and record burials. Only an admin strikes a burial out.
- Nobody makes themselves a grave's holder, and only an admin takes a grave from its holder.
- A person's name doesn't change while they hold a grave.
- Every change to a grave is in its history, which says what changed, who did it and when. The
  history is never altered, and a grave is never deleted.

## Other rules

### Who may do what
- **A holder** sees their graves, with the burials, promises and history of each. They keep places,
  release them, and may decline a request for a release.
- **Staff** see every grave. They register and amend graves, name the holder of a grave that has no
  holder and no promises, record and correct burials, ask holders for releases, and invite and
  disable holders.
- **An admin** is staff who may also transfer a grave, strike out a burial and give roles.
- Someone on the staff may hold their own family's grave, if a colleague names them.
- Nobody joins by themselves. A visitor sees only the sign-in form.

### Graves
- A grave has up to 6 coffin levels and up to 12 urn places, and at least one place in all.
- Levels are numbered from the surface down, so level 1 is the shallowest.
- No two graves have the same plot reference, whatever its capitals, spaces or invisible
  characters.
- A grave's size can be amended, but not so that a burial or a promise loses its place.
- A grave has one holder, or none on record. A transfer needs a reason. The promises stay, the new
  holder sees the whole history, and the former one sees nothing.
- A grave's history is shown and printed 200 entries at a time.
- The history puts "(you)" after the author of each entry that the reader's own account made, and
  shows staff each author's email address. If someone else's name has "(you)" in it, it's followed
  by "(another account)".
- The register's totals count only free places, which are neither closed off nor promised.
- While someone holds a grave, their invitation can be sent again, but not deleted or put in another
  name. A disabled account can't be given a grave.

### Promises
- A promise is for a coffin level or an urn place, and not for a particular one. The drawing puts
  promises in the deepest open levels, in the order that they're listed.
- A holder can't keep a second place in a grave under the same name, whatever its capitals, spacing
  or apostrophes. A namesake is told apart by a middle name or a year of birth. A strike-out restores
  its promise even if that name is in use.
- No place can be kept in a grave that has changed 200 times in the last 24 hours, so that nobody
  can fill the server with history. That never holds up a release or a burial.
- A promise is only fulfilled by the kind of burial that it was for. If someone who was promised a
  coffin level is cremated, their urn takes a free place, and the holder releases the level.
- A request for a release changes nothing until the holder answers it. Staff may withdraw one, or
  ask again after it's declined.
- A holder whose account is disabled can't be asked. Staff are told that it has to be enabled, or
  the grave transferred.

### Burials
- A shallow burial that closes only levels which nobody was promised is recorded once staff confirm
  that those will be lost.
- A burial can't be dated in the future, nor a coffin before the one beneath it. So old burials are
  entered deepest first.
- A promised burial can be dated the day of its promise, at the cemetery, or later. The refusal
  gives that day, and says to enter a namesake as someone else. A promise that a strike-out restores
  keeps its first day.
- A burial that's already saved with a date before its promise stays as it is. It can only be
  corrected to that day or later, so a namesake's takes a strike-out.
- Staff may correct a burial's date, and its name unless it fulfilled a promise. Its place can't be
  corrected, so that takes a strike-out.
- Striking out is for an entry that was made in error, and needs a reason. It reopens the place, and
  restores the promise that the burial had fulfilled. A coffin with another above it can't be struck
  out until that one has been.
- If a grave has changed since someone's screen showed it, their burial, strike-out or transfer is
  stopped, and they're asked to look again.

### Email to a holder
- A holder is emailed when a release is asked for, when they take over a grave with a request
  waiting, and when a grave is taken from them. No email has names in it.
- They're emailed once for each burial that's recorded, corrected or struck out, and each amendment
  of the reference or the size. Its subject is "The record of your family grave has changed". It
  links to the grave, and says to contact the office if the change is unexpected.
- There's none for a change that's refused or changes nothing, or for an amendment of just the
  family name or the location.
- It goes to whoever held the grave at the change, even if their account is disabled.
- Mail being down never holds up a change. An email is tried for three days, unless the relay
  refuses it or the person's invitation is deleted.
