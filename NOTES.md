# Notes
These are the rules that must always hold, and then the finer ones that neither SPEC.md nor README.md
gives.

## Rules that must always hold
### Consent
- Once I've unsubscribed, on either service and at any of my addresses, I get no mail until I sign up
  again and confirm that new signup. An old link never brings me back.
- If it isn't certain that my yes came after my no, I get no mail.
- Once a sync has seen that I left or dropped a topic, only my own later request undoes that.
- I get mail only at my current address, and only on topics that I chose. An old link never moves me
  from an address that I certainly chose after sending its form.
- Nothing that the command writes is ever taken for my consent.
- If I'm mailed, the command can show the events that justify it.

### Removals
- What I've left is removed before anything is added for me.
- When I leave, somebody else's broken record never keeps me on a list, and nobody is added or
  welcomed while it's broken.
- Other people's failed removals on one service never pile up in front of mine on the other.

### Welcomes
- I get at most one welcome, even if I change my address, I'm erased, or a run dies halfway.

### Erasing
- Once I'm erased, the command keeps nothing readable about me, unless I come back myself.
- Being erased never gets me mail: no earlier yes counts, and no unsubscribe is lost. I get no mail
  until I sign up again, even if the folder is lost.
- Erasing me changes nobody else's mail, welcome or evidence.

### The log
- The log never says that something was done when it wasn't.
- Whether the log is there, missing or unwritable makes no difference to who is mailed or welcomed.

## Other rules
### The order of events
- An event is never certainly later than one that was first read by a later look at the histories.
  `erase` saves everyone's new events, so it counts as such a look.
- An event with no time, or dated over five minutes ahead when it's first read, is never certainly
  later than anything. As a no, it counts from when it was read if it has no time, and otherwise holds
  until its date.
- A time counts as missing if it's over five minutes before that of an event with a lower number, at
  the same address and service.

### Signups and topics
- A confirmation only gives consent if it's certainly later than its form. A link doesn't expire with
  age.
- A confirmed signup counts as of when its form was sent, whenever its link is followed. It replaces
  the person's topics, and ends mail to their other addresses, unless they certainly came to one after
  the form. One that isn't fresh gives nothing, but still takes those away.
- Doubt about one topic stops just that topic.
- Someone with no topics is taken off both lists, and is back when they turn one on.
- Staff can unsubscribe someone or turn a topic off, but can't consent for them.

### Addresses
- Addresses are compared without ASCII case or surrounding spaces. Dots and plus tags count. A blank
  one is nobody's, and a change from it counts as a change by staff to the new address.
- When staff change an address, mail stops, unless the new one is where the person already was. It
  starts again when the person confirms a new signup, or makes a change of their own from an address
  that they signed up at or moved to themselves. That change may be the same one that staff made. A
  change that starts from the address that staff chose isn't enough.
- A bounce closes one address. Moving to another, or a new confirmed signup there, restores mail.

### Hidden events
- A hidden event that took someone off a list counts as an unsubscribe with no time.
- While it's unknown whether a contact's last event will be shown or hidden, nothing is added for that
  person, even if the contact changes or is deleted. If it was off its list, they're kept off both.
- A hidden event drops the missing topics that were wanted when its contact was found, and those that
  its own service later shows to have been asked for before it. It does so even while a bounce or a
  doubtful address has stopped the mail. An event that's only broken drops none.
- A version of 0 or less names no event, so nothing is remembered of that contact.

### Broken records
- A run that finds a broken record only removes from then on, even if it's mended before the run ends.
  Nothing is written to a broken contact.
- Someone whose own signup, confirmation or move is broken can be removed until it's mended. A mended
  event counts as if it had been whole when it was first found.
- Deleting a broken record mends it. A deleted event counts as a hidden one, so an unsubscribe that
  never changed its contact is then lost.

### Rounds and failed writes
- If a service can't be reached at the start, or a whole page makes no sense, nothing is written.
  Numbers that don't rise make no sense.
- Each round writes its removals before any addition, and a run's last round only removes. A removal
  that fails holds up that person's additions and nobody else's.
- After a failed removal, the run asks if that service is up before its next one. If it isn't, its
  other removals are left for the next run, and this one exits with 3 after the other service's.
- A service is slow for the rest of a run once its removals have lost ten seconds to failures or
  timeouts. Its removals then come after the other's, or beside them if both are slow.
- While just a slow service has removals left, the run looks for new events after each ten seconds
  that it loses, and plans again if anyone has acted. If removals keep coming for that service, some
  may then be put off until after the round's additions.
- Additions and erasures that hang don't make way for removals. Someone who leaves while a round is on
  those waits for that round to end.
- A service refuses an addition if its own contact has just changed. An unsubscribe on the *other*
  service is looked for just before each addition and welcome, which costs a request to each service.
  One that comes between that look and the write can still be followed by it. That's usually a moment,
  but can be a minute or two if a service is slow or asks for a wait. The next round removes the
  person again.

### Who is welcomed
- Nobody is welcomed whom the mailer has welcomed itself, or whom it had before the first run. That
  includes anyone whom it had reported as `erased` by then.
- If the first run can't read the address of one of the mailer's contacts, each run counts as the
  first until one has read them all. `erase` isn't a first run for anybody but its own person.
- A welcome that may have been sent is never tried again, so a crash or a lost reply can cost one.
  After a lost reply, the run's other welcomes wait for the next run.
- Someone who returns after an erasure is welcomed if they were still due a welcome. But if the
  erasure was in the command's name and the folder didn't know of it, they never are, since an older
  backup may have missed their welcome too.

### How an erasure is carried out
- Nothing but an erasure prunes the saved history.
- A person's erasures aren't sent until all their removals have been accepted. Each uses the service's
  own spelling, and its line shows the address in lower case. Both services are read again before the
  folder is cleaned, and a contact or a link that has appeared is erased too.
- `erase` leaves other people's erasures to `sync`. If a service goes down once it has recorded its
  request, it exits with 1.
- While a record is broken, `erase` records no request for an address that it can't find. It exits
  with 3, and says to ask again. An address that only the log has is unknown to it.
- Erasing someone again sends an address that's still unreadable only if the run can learn it: from
  the command line, a list, or an event that's new or has come since the request.
- A service's `erased` is called off by a certainly later signup only if that was confirmed before a
  sync took it up. One that was broken then counts once it's mended.
- An `erased` in the command's name is one that the folder knows of if that person's erasure is
  pending, or if it's dated no more than five minutes after the folder finished erasing that address.
  If that service hadn't reported the erasure by then, so is one with no trusted time, and any that
  comes while the address is unreadable. Every other is carried out like one by staff, except that it
  never outlives the erasure that it brings about.
- `why` says that someone was erased as soon as a service's `erased` is due to be carried out.

### After an erasure
- An unsubscribe, bounce or dropped topic that's dated after the erasure outlives it, and holds until
  its date.
- At an unreadable address, only a no, a move or a welcome counts. A topic that's turned on there
  doesn't, even while the form that would make it readable is only broken. A confirmed signup that
  isn't certainly after the erasure leaves out every topic.
- An address that's new to the history, and that a change links to an unreadable one, is unreadable
  too, until its owner sends a form from it or moves to it certainly after the erasure.

### Writing and cleaning the log
- A last line that has no line break, or has a power cut's zeros, is cut off when the log is next
  changed, since part of a line can say something else, or hold part of an address.
- A sync with nothing to add to the log or take out of it doesn't look at it, and so doesn't complain.
  A line that can't be written is lost, and the run still tries its later ones. A log that another
  program has locked can't be written.
- Adding a line takes away any access that others had to the log. An erasure cleans even a read-only
  log, and leaves it writable.
- A pending erasure's lines are logged, and go with the rest when it's finished. No `data: erase` is
  logged, since its address is unreadable by then.
- An erasure also drops a line that can't be told from one of the person's, and a line in another
  format that has their address, unless it runs into a letter or a digit. Somebody else's line stays
  even if a topic's name has the address in it.
