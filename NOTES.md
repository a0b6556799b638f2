# Notes

## Open questions

- **Should a strike-out restore a promise whose name has since been kept again?** For now it does,
  since no promise may be lost without a release. The grave then has two places under one name,
  though the holder couldn't have kept the second while the first stood.
- **Are single and double quotation marks the same?** For now they're two marks, each with its own
  shapes. So `Margaret 'Peggy' Hale` and `Margaret "Peggy" Hale` can both have a place.

## Rules that must always hold

- A level beneath a recorded burial is never counted as available, and nobody is buried in it.
- No two people are buried in the same place, and nobody in a place that the grave doesn't have.
- No grave is given another's reference, and no holder keeps a second place in a grave under the
  same name.
- A grave never has more places promised than remain, for coffins or for urns.
- A promised place is only lost when that person is buried, or when the holder releases it and the
  release is recorded. No shallow burial, change of size, correction or strike-out gets round that.
- No burial that's recorded or corrected fulfills a promise that was made on a later day.
- Once its day has come, every booked funeral can be recorded as booked, with room left for every
  other promise.
- Booking, changing or cancelling a funeral never costs anyone a promised place.
- No funeral is booked or moved so that it overlaps another, unless staff were shown that one and
  confirmed.
- An overlap never holds up recording or cancelling a funeral.
- Only a grave's holder names the people for whom places are kept, or declines to release one.
- A grave's burials, size and reference never change without an email being queued for its holder,
  if it has one.
- A holder sees only their own graves, and can't tell another grave from one that doesn't exist.
- A holder learns nothing of a funeral in anyone else's grave.
- The app shows nobody outside the staff another person's email address.
- Only staff register graves, book funerals and record burials. Only an admin strikes a burial out.
- Nobody makes themselves a grave's holder, and only an admin takes a grave from its holder.
- A person's name doesn't change while they hold a grave.
- Every change to a grave is in its history, which says what changed, who did it and when. The
  history is never altered, and a grave is never deleted.
- A grave's history tells its holder each time that a burial uses a kept place, or a strike-out
  restores one.
- Everything that an earlier build saved still opens, with no promise lost.

## Other rules

### Who may do what
- **A holder** sees their graves, with the burials, bookings, promises and history of each. They keep
  places, release them, and may decline a request for a release.
- **Staff** see every grave. They register and amend graves, name the holder of a grave that has no
  holder and no promises, book, change and cancel funerals, record and correct burials, ask
  holders for releases, and invite and disable holders. Only they see the diary, the digging
  orders and anything about an overlap.
- **An admin** is staff who may also transfer a grave, strike out a burial and give roles.
- Someone on the staff may hold their own family's grave, if a colleague names them.
- Only the holder, signed in as themselves, records a release. None is taken on paper, so a holder
  needs an email address.
- Nobody joins by themselves. A visitor sees only the sign-in form.

### Names and references
- Two names, or two plot references, are the same if they differ only in capitals, spaces, invisible
  characters, or the shape of an apostrophe, a quotation mark or a dash. The letters i, I, ı and İ
  count as one. Every refusal of a double goes by that rule, and so do the forms' hints.
- So "A 1 11" and "A 11 1" count as one, and a row and plot are written "A 1/11".
- A single quotation mark is a shape of the apostrophe, and so is a ` or a ´ that stands by itself.
- A name or a reference is shown as it was typed. A promised burial or funeral keeps the holder's
  very spelling.
- A name in Arabic or Hebrew reads from right to left, and doesn't move what follows it on the page.
- Doubles that are already saved stay, and can be amended, booked, buried and released. Two graves
  that share a reference may keep it as it's written, and can only change it to one that's unused.

### Graves
- A grave has up to 6 coffin levels and up to 12 urn places, and at least one place in all.
- Levels are numbered from the surface down, so level 1 is the shallowest.
- An urn closes no level. Urn places are counted separately, and a level is never traded for them.
- A grave's size can be amended, but not so that a burial, a booking or a promise loses its place.
- A grave has one holder, or none on record. A transfer needs a reason, but no second person and no
  wait. The promises and bookings stay, as does a waiting request or a refusal. The new holder sees
  the whole history, and the former one sees nothing.
- A grave's history is shown and printed 200 entries at a time.
- The history puts "(you)" after the author of each entry that the reader's own account made, and
  shows staff each author's email address. If someone else's name has "(you)" in it, it's followed
  by "(another account)".
- The register's search finds a grave by its details, its holder, and anyone who is buried, kept a
  place or booked there. A row names a booked person once, even if a place is kept under that name.
- If the whole search is the same as a grave's reference, that grave comes first, however the
  register is sorted. So do both of a saved double. The status filter still applies.
- The register's totals count only free places, which aren't closed off, promised, booked or beneath
  a booked coffin. A booked promise still counts among the places promised.
- A grave that isn't full and has no free place has the status "All promised or booked", unless a
  request is waiting for its holder.
- While someone holds a grave, their invitation can be sent again, but not deleted or put in another
  name. A disabled account can't be given a grave.

### Promises
- A promise is for a coffin level or an urn place, and not for a particular one. The drawing puts
  promises in the deepest levels that the bookings leave open, in the order that they're listed.
- A namesake is told apart by a middle name or a year of birth. A strike-out restores its promise
  even if that name is in use, so one person can have two places until the holder releases one.
- No place can be kept in a grave that has changed 200 times in the last 24 hours, so that nobody
  can fill the server with history. That never holds up a release or a burial.
- A promise is only fulfilled by the kind of burial that it was for. If someone who was promised a
  coffin level is cremated, their urn takes a free place, and the holder releases the level.
- A request for a release changes nothing until the holder answers it. Staff may withdraw one, or
  ask again after it's declined.
- A holder whose account is disabled can't be asked. Staff are told that it has to be enabled, or
  the grave transferred.

### Burials
- A shallow burial that closes a level which a promise needs is refused until the holder has
  released a place, even if it has already happened.
- A shallow burial that closes only levels which nobody was promised is recorded once staff confirm
  that those will be lost.
- The holder is told of a burial in a free place, or of an amendment, and needn't agree to it.
- A burial can't be dated in the future, nor a coffin before the one beneath it. So old burials are
  entered deepest first.
- A burial can't be recorded or corrected with a date before 1 January 1500. One that's already saved
  stays, and can be struck out. Any correction of it, even of the name, needs an allowed date.
- A promised burial can be dated the day of its promise, at the cemetery, or later. The refusal
  gives that day, and says to enter a namesake as someone else. A promise that a strike-out restores
  keeps its first day.
- A burial that's already saved with a date before its promise stays as it is. It can only be
  corrected to that day or later, so a namesake's takes a strike-out.
- Staff may correct a burial's date, and its name unless it fulfilled a promise. That needs no admin
  and no reason. Its place can't be corrected, so that takes a strike-out.
- Striking out is for an entry that was made in error, and needs a reason. It reopens the place, and
  restores the promise that the burial had fulfilled. A coffin with another above it can't be struck
  out until that one has been.
- If a grave has changed since someone's screen showed it, their burial, strike-out or transfer is
  stopped, and they're asked to look again. So is a booking, or a change or cancellation of one.

### Funerals
- A funeral is booked for a promised person or someone else, with a place, a date, a time and an
  optional note. The date is from today to 365 days ahead, at the cemetery. An overdue booking
  may keep its date when it's changed.
- A booking has a burial's warnings and refusals, counting the grave's other bookings as buried. A
  grave may have one coffin booked, and several urns.
- Staff confirm lost depth when they book, at each change and again when they record.
- Staff may change the date, time, place, note or an unpromised name, or cancel with a reason. An
  unpromised funeral may move between a coffin level and an urn place. A change that changes nothing
  has no entry in the history.
- A promise, burial, correction, strike-out or amendment is refused if a booked funeral then couldn't
  be recorded in its place, on its date, with room for the other promises. The refusal names the
  funeral. So a coffin can be recorded beneath a booked one, if it's dated no later than that.
- A booking never lapses. It ends when it's cancelled, or when the burial is recorded from it. That
  burial's date and place may differ, under the usual rules, and its name may not.
- Striking out a burial doesn't bring back the booking that it was recorded from.
- A booked promise stays kept until the burial is recorded, which has to be from its booking, and is
  still kept after a cancellation. While it's booked, the holder can't release it and is told to
  contact the office, and staff can't ask for its release.
- A waiting request has to be withdrawn before its promise is booked. A declined one needn't be.
- A booked place is drawn as "Booked", and the levels beneath it as "Will be closed off". Both count
  as remaining, and neither as free. The holder sees each booking's time and note.
- The diary has every booking, in order of date, time and then plot. One whose day has passed is
  marked "Not yet recorded".
- A digging order prints on one page. For a coffin, it gives the nearest burial beneath.

### Funerals that overlap
- Two booked funerals overlap if they're in different graves, on the same date, and less than 60
  minutes apart. An overdue one counts, and a recorded or cancelled one doesn't.
- When staff book a funeral that would overlap, or change its date or time so that it would, the form
  lists the others by name, plot and time, in the diary's order. It's refused unless they confirm
  that all can be attended. No other change needs that.
- If it would overlap one that they weren't shown, it's stopped and they're asked to look again. So
  it is if one that they were shown has since been given another name, plot reference or time. One
  that no longer overlaps stops nothing.
- The form's confirmation is cleared whenever its date, its time or its list changes.
- The history's entry goes on to give each confirmed funeral that it overlapped when it was saved,
  and that stays as written. The other grave gets no entry, and no email tells of an overlap.
- Only staff read about an overlap, even if one person holds both graves.
- The diary marks a row "Overlaps" for as long as it does, whether or not anyone confirmed it.

### Email to a holder
- A holder is emailed when a release is asked for, when they take over a grave with a request
  waiting, and when a grave is taken from them. No email has names in it.
- They're emailed once for each burial that's recorded, corrected or struck out, and each amendment
  of the reference or the size. Its subject is "The record of your family grave has changed". It
  links to the grave, and says to contact the office if the change is unexpected.
- They're emailed once for each funeral that's booked, changed or cancelled, and needn't agree. Its
  subject is "A funeral in your family grave". It says which of the three happened, and links to the
  grave. Recording the burial sends only the usual email.
- Someone who takes over a grave with bookings gets one such email, saying that a funeral is booked.
  So does a grave's first holder.
- There's none for a change that's refused or changes nothing, or for an amendment of just the
  family name or the location.
- It goes to whoever held the grave at the change, even if their account is disabled.
- Mail being down never holds up a change. An email is tried for three days, unless the relay
  refuses it or the person's invitation is deleted.
