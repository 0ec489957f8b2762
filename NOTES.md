# Notes

## Open questions
- **Should someone be welcomed who returns after an erasure that the folder didn't know of?** After
  one by staff they are, if they never were. Here they aren't, since an older backup may have missed
  their welcome too, and rules 4 and 12 outrank the ticket. That can cost a first welcome.
- **Should additions and erasures that hang make way for removals too?** The ticket only names
  removals, so they don't. Someone who leaves while a round is on those waits for that round to end.

## Rules that must always hold
1. Once I've unsubscribed, on either service and at any of my addresses, I get no mail until I sign
   up again and confirm that new signup.
2. If it isn't certain that my yes came after my no, I get no mail.
3. I get mail only at my current address, and only on topics that I chose.
4. I get at most one welcome, even if I change my address or a run dies halfway.
5. Nothing that the command writes is ever taken for my consent.
6. What I've left is removed before anything is added for me.
7. If I'm mailed, the command can show the events that justify it.
8. When I leave, somebody else's broken record never keeps me on a list, and nobody is added or
   welcomed while it's broken.
9. An old link never brings me back after I've left, and never moves me from an address that I
   certainly chose after sending its form.
10. Once a sync has seen that I left or dropped a topic, only my own later request undoes that.
11. Once I'm erased, the command keeps nothing readable about me, unless I come back myself.
12. Being erased never gets me mail: no earlier yes counts, no unsubscribe is lost, and I get no
    second welcome. I get no mail until I sign up again, even if the folder is lost.
13. Erasing me changes nobody else's mail, welcome or evidence.
14. The log never says that something was done when it wasn't.
15. Whether the log is there, missing or unwritable makes no difference to who is mailed or welcomed.
16. Other people's failed removals on one service never pile up in front of mine on the other.

## Other rules
- **Order.** On one service, an event is certainly later if its number is higher and its time isn't
  earlier. Across services, it has to be over five minutes later, and not have been read by an
  earlier look at the histories. An event with no time, or dated over five minutes ahead when it's
  first read, is never certainly later than anything. As a no, it counts from when it was read if it
  has no time, and otherwise holds until its date. A time counts as missing if it's over five
  minutes before that of an event with a lower number, at the same address and service.
- A signup is fresh if the form itself was sent after the unsubscribe, and its confirmation is
  certainly later than the form. Following an old link isn't enough. A link doesn't expire
  otherwise.
- Staff can unsubscribe someone or turn a topic off, but can't consent for them.
- When staff change an address, mail stops, unless the new one is where the person already was. It
  starts again when the person confirms a new signup, or makes a change of their own from an address
  that they signed up at or moved to themselves. That change may be the same one that staff made. A
  change that starts from the address that staff chose isn't enough.
- A confirmed signup at another of a person's addresses ends mail to the one before, even if it
  isn't fresh. It counts as of when its form was sent, so it doesn't if that was certainly before
  they came to their current address, whenever its link is followed.
- A bounce closes one address. Moving to another, or a new confirmed signup there, restores mail.
- A confirmed signup replaces the person's topics, as of when the form was sent. One that isn't
  fresh gives no topic, but still turns off those that it leaves out. Doubt about one topic stops
  just that topic.
- Someone with no topics is taken off both lists, and is back when they turn one on.
- Someone who's off a list by an event that the service doesn't show is taken off the other list
  too. Once its history has passed that event over, it counts as an unsubscribe with no time.
- Once a sync has found a contact whose last event its service's history has neither shown nor
  passed over, nothing is added for that person until the history does one or the other, even if the
  contact changes or is deleted. If it was off its list, they're kept off both meanwhile.
- Such an event drops the topics that were wanted when it was found, and those that its own service
  later shows to have been asked for before it. A version of 0 or less names no event, so nothing is
  remembered of that contact.
- A hidden event drops topics even while a bounce or a doubtful address has stopped the mail. An
  event that's only broken drops none.
- Each round writes its removals before any addition. A removal that fails holds up that person's
  additions and nobody else's. No failed write keeps another removal from being tried, and a run's
  last round only removes. If a service can't be reached at the start, or a whole page makes no sense,
  nothing is written. Numbers that don't rise make no sense.
- A failed removal costs one more request, to see if its service is up before the next. If it isn't,
  its other removals are left for the next run, and this one exits with 3 after the other service's.
- A service is slow for the rest of a run once its removals have lost ten seconds to failures or
  timeouts. Its removals then come after the other's, or beside them if both are slow.
- While just a slow service has removals left, the run looks for new events after each ten seconds
  that it loses, and plans again if anyone has acted. If removals keep coming for that service, some
  may then be put off until after the round's additions.
- A record is broken if it's an event whose number or address can't be read, or a contact that can't
  be. A run that finds one only removes from then on, even if it's mended before the run ends.
  Nothing is written to a broken contact.
- Someone whose own signup, confirmation or move is broken can be removed until it's mended. A
  mended event counts as if it had been readable when it was first found.
- Deleting a broken record mends it. A deleted event counts like any that the history passes over,
  so an unsubscribe that never changed its contact is then lost.
- If the first run can't read the address of one of the mailer's contacts, each run counts as the
  first, for welcomes, until one has read them all.
- A service refuses an addition if its own contact has just changed. An unsubscribe on the *other*
  service is looked for just before each addition and welcome, which costs a request to each
  service. One that comes between that look and the write can still be followed by it. That's
  usually a moment, but can be a minute or two if a service is slow or asks for a wait. The next
  round removes the person again.
- Nobody whom the mailer had before the first run is welcomed, nor anyone it has welcomed itself.
- A welcome that may have been sent is never tried again, so a crash or a lost reply can cost one.
  After a lost reply, the run's other welcomes wait for the next run.
- Addresses are compared without ASCII case or surrounding spaces. Dots and plus tags count. A
  blank one is nobody's, and a change from it counts as a change by staff to the new address.
- Nothing but an erasure prunes the saved history.
- **Erasing.** A person's erasures aren't sent until all their removals have been accepted. Each
  uses the service's own spelling, and its line shows the address in lower case. Both services are
  read again before the folder is cleaned, and a contact or a link that has appeared is erased too.
- While a record is broken, `erase` records no request for an address that it can't find. It exits
  with 3, and says to ask again.
- Erasing someone again sends an address that's still unreadable only if the run can learn it: from
  the command line, a list, or an event that's new or has come since the request.
- If a service goes down once `erase` has recorded its request, it exits with 1.
- `erase` isn't a first run for anybody else's welcome, and leaves other people's erasures to `sync`.
  It does save their new events, so it's a look at the histories, as under Order.
- A service's `erased` is called off by a certainly later signup only if that was confirmed before a
  sync took it up. One that was broken then counts once it's mended.
- An `erased` in the command's name is one that the folder knows of if that person's erasure is
  pending, or if it's dated no more than five minutes after the folder finished erasing that address.
  If that service hadn't reported the erasure by then, so is one with no trusted time, and any that
  comes while the address is unreadable. Every other counts like one by staff, except that it never
  outlives the erasure that it brings about, and that the person is never welcomed afterwards.
- At the first run, someone whom the mailer has reported as `erased` counts as having been its own.
- `why` says that someone was erased even while a record is broken, and as soon as a service's
  `erased` is due to be carried out.
- An unsubscribe, bounce or dropped topic that's dated after the erasure outlives it, and holds until
  its date.
- At an unreadable address, only a no, a move or a welcome counts. A topic that's turned on there
  doesn't, even while the form that would make it readable is only broken. A confirmed signup that
  isn't certainly after the erasure leaves out every topic.
- An address that's new to the history, and that a change links to an unreadable one, is unreadable
  too, until its owner sends a form from it or moves to it certainly after the erasure.
- **The log.** A last line that has no line break, or has a power cut's zeros, is cut off when the
  log is next changed, since part of a line can say something else, or hold part of an address.
- A sync with nothing to add to the log or take out of it doesn't look at it, and so doesn't complain.
  A line that can't be written is lost, and the run still tries its later ones. A log that another
  program has locked can't be written.
- Adding a line takes away any access that others had to the log. An erasure cleans even a read-only
  log, and leaves it writable.
- The log says nothing about someone who was erased. An erasure, even by `erase`, takes their lines
  out, and no line is added about an unreadable address, which includes each `data: erase`.
- An erasure doesn't wait for a log that can't be cleaned. The rest is finished, but the run prints no
  `data: erase` and exits with 1, as does each later sync until the log is cleaned or deleted.
- A pending erasure's lines are logged, and go with the rest when it's finished.
- An erasure also drops a line that can't be told from one of the person's, and a line in another
  format that has their address, unless it runs into a letter or a digit. Somebody else's line stays even if a topic's name has the
  address in it, as their event does.
- An address that only the log has is unknown to `erase`.
