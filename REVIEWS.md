# Reviews

## 2027-01-08, at b98929a
Two bugs, neither in the new log. I ran the built program against the demo's services, with:
- 400 random stories of two people and 30 acts each, with moves, old links, imports and erasures.
  The lists, the welcomes, the dry runs, the log and the erased folder all matched a separate model.
- A log that was linked, cut short, deleted during a run, over the file size limit, in CR LF, or
  also the run's own output. A history that was cut short or lost, and two runs at once.
- Odd addresses, dates and JSON, 21 kinds of reply to an addition and a welcome, calls that hang, a
  kill during a welcome, and 500,000 people of whom some keep acting during the run.

Ann is ann@example.com. To join is to sign up and confirm on the landing page.

### Bugs
**1. An erased address stays readable in somebody else's event, and `erase` reports success.**
- Input: Ann joins. Bob joins, and his events have the extra field
  `"note": "ann@example.com's friend"`. Run `sync`, and then `erase ann@example.com`.
- Right answer: no file in the folder has her address. Rule 11 says so, and NOTES.md says that an
  event that mentions it is saved without such fields. That works for `by ann@example.com.`
- What happened: `erase` printed `data: erase ann@example.com` and exited with 0, and history.json
  still had the note. It's also saved if it comes after the erasure, and erasing again leaves it.
- These notes stay too:
  - `“ann@example.com”`, `ann@example.com’s friend`, `ann@example.com—a friend`,
    `紹介者：ann@example.com`, and her address after a no-break space
  - `https://x.test/?next=%2Fjoin%3Fref%3Dann%40example.com` and `from%20ann@example.com`
  - `by r&d@example.com` and `by a=b@example.com`, when that's the address that's erased

**2. Removals that time out on one service hold up those on the other, by about 40 seconds each.**
- Input: four people join, then Ann, and they're synced. The four unsubscribe on the mailer, and Ann
  on the landing page. The landing page now answers its GETs, but hangs on `POST /removals`. The
  mailer is healthy. Run `sync`.
- Right answer: Ann is off the mailer within seconds, or at least after a wait that doesn't grow with
  other people's failures. NOTES.md says "No failed write holds up another removal", and hers is the
  one that stops mail.
- What happened: her removal was sent after 162 seconds. With 20 people in place of four, it hadn't
  been sent when I stopped the run after 500 seconds.

### Gaps for the owner to decide
I saw each of these. README.md, NOTES.md or the ticket names or allows them, but they can hurt
someone.

Unwanted mail:
- **Losing the folder resubscribes someone who was erased,** if the services still show their old
  signup, as API.md allows. After `erase`, a sync with an empty folder put Ann back on both lists and
  exited with 0, though both histories said `erased`. So did one with an older backup. README.md
  only warns about the backup, and the default folder depends on where the command is run.
- One byte that isn't UTF-8, in the name in Bob's event, counts as a page that makes no sense. The
  run exits with 3 and removes nobody, so Ann's unsubscribe waits for it, despite rule 8.
- Each of these ends in mail, with exit code 0: a contact that's deleted with no event; an
  unsubscribe dated 1970 that's the address's first event on that service; a broken unsubscribe that
  changed no contact and is then deleted; a hidden topic drop that another change follows before a
  sync; and an unsubscribe that a service reports in the command's name.
- Someone who unsubscribes on the landing page as their welcome is sent gets it, and is then removed.
- A busy list makes a run slow, and unsubscribes wait for its round to end. With 500,000 people, 200
  newcomers took 10 seconds. With five unsubscribes a second they took 115, and one waited for 54.

Erasing:
- If a stranger joins at an address that Ann has moved from, her mail stops. Erasing the stranger
  then erases Ann's new address from both services too.
- A renamed log (sync.log.1) keeps the person's lines, while `erase` reports success. An address also
  stays if it's in the name of somebody else's topic, or if only the log has it.

Lost mail and welcomes:
- A welcome that's answered with 408 or 499 counts as in doubt and is never sent, though API.md says
  that a 4xx means that nothing was sent. While the mailer answers 500, each run costs one welcome.
- A signup that's read while this machine's clock is just over five minutes slow never counts. Its
  owner is taken off the list, and `why` says that there's no confirmed signup.
- Someone who was imported by hand is removed.

What support won't find in the log:
- A welcome during which the run was killed, even by SIGTERM. It's never tried again, it has no
  "(in doubt)" line, and the next run says nothing and exits with 0.
- A removal that was made, but whose replies were lost. The mail stops, and the run exits with 0.
- The removal of someone who joins again within five minutes of being erased.
- A whole last line whose line break is missing, as an editor may leave it. The next line replaces it.
- Anything, if sync.log is a link out of the folder. Each sync with a line to add exits with 1, and
  after an erasure every sync does, even if the link is to /dev/null.

## 2027-01-08, a second review, at f024ca5
The code is the same as above. Three more bugs, of which the first ends in unwanted mail. I ran the
built program against the demo's services, with:
- 1,000 random stories of four addresses that are linked at will, with staff, undated and misdated
  events, events that break and are mended, refused writes, erasures from either end, and pages of
  one or two items. I checked that dry runs and `why` matched the sync, a second sync was idle, erased
  addresses stayed unreadable, no address had two welcomes, and a bystander's evidence didn't change.
  They found only bug 3.
- Hidden events at the end of a history, and removals and erasures that are redirected, refused, rate
  limited, or accepted and not made.
- Deep JSON, half an emoji, and the years 0 and 9999, each saved, loaded and taken through an
  erasure. Odd page tokens, a URL with a path, a linked folder and history, and `erase` after a kill
  during a save. These were sound.
- 100,000 saved readings and welcome marks, and 50,000 broken events, which took under 5 seconds each.

### Bugs
**1. A sync finds that someone has unsubscribed, and the next puts them back on both lists.**
- Input: Ann joins for news and offers, and is synced. She unsubscribes on the mailer, by its event 4,
  which its history leaves out. Her contact is off the list with version 4, and `last_seq` is 3. Run
  `sync`, which prints `landing: remove ann@example.com`. Staff then turn offers off for her on the
  mailer. That's event 5, which is shown, and her contact stays off the list. Run `sync` again.
- Right answer: she stays off both lists, by SPEC.md and rule 1, as she has no new signup. NOTES.md
  says of such an event: "Once its history has passed that event over, it counts as an unsubscribe
  with no time." She does stay off if somebody else has an event on the mailer between her
  unsubscribe and the sync that finds it.
- What happened: it printed `landing: add ann@example.com to news` and the same for the mailer, and
  exited with 0. `why` said `Mail ann@example.com about news.`, and showed her old signup.
- She's also put back if event 5 is her own change of address, or an unconfirmed form that raises
  her contact's version.

**2. A few refused removals turn seconds into minutes, and the other removals wait.**
- Input: 50,000 people have news and offers on both lists. Then Ann joins, and they're synced. Staff
  turn offers off for the 50,000 on the landing page, and Ann unsubscribes there. The mailer answers
  every call at once, but refuses one person's removal in 20 with 422. Run `sync`.
- Right answer: it takes about as long as when none is refused, which was 16 seconds and 52 requests
  for the mailer's events. NOTES.md says "No failed write holds up another removal".
- What happened: it took 161 seconds and 60,656 such requests, with 1,000 events to a page. Ann's
  removal was sent after 160 seconds. The requests grow with the square of the list: 2,638 for 10,000
  people, and 10,011 for 20,000. Unlike the first review's bug 2, no call is slow.

**3. A dry run can leave out an address that's then erased.** It's one that was erased before.
- Input: Ann joins and moves to ann@example.org, Bob joins, and they're synced. Run
  `erase ann@example.com`. Staff erase ann@example.com on the mailer. Run `erase bob@example.com`. Then
  run `erase ann@example.org`, first with `--dry-run`.
- Right answer: both print the same lines, as the ticket for erasing (932c2c7) asks.
- What happened: the dry run printed three lines, for ann@example.org alone. The real run printed six,
  and erased both addresses. `sync --dry-run` left an address out in one of the stories too.

### Gaps for the owner to decide
I saw each of these. README.md, NOTES.md or API.md allows them, or the service is at fault.

Unwanted mail:
- **The command's own removal can cover a hidden no, which the same run then undoes.** Ann dropped
  offers by the mailer's newest event, a hidden one, and `sync` left her for the next run. She then
  dropped tips on the landing page. `sync` removed tips on the mailer, gave her offers back, and exited
  with 0. A hidden unsubscribe just before the removal of a topic is undone too.
- A hidden unsubscribe is lost if her contact changes again before any sync, though it's still off
  the list. README.md gives that limit only for topics.
- Each of these stops all removals, with exit code 3, for as long as it lasts:
  - A rate limit whose 429 has no Retry-After. With 30,000 people and ten requests a second, five runs
    in a row each gave up in about a second, while reading the list. A small list's run with
    Retry-After finished.
  - A `last_seq` that counts an open, which API.md says to leave out, until a shown event follows.
  - A page of over 16 MiB, as from 200 unconfirmed forms with names of 90,000 letters. API.md gives no
    limit. Nor does it say that `next` can't be a number.

Erasing and the log:
- **`erase` exits with 0 while the service still lists the contact,** if it answered with 202, or with
  200 and a login page, and did nothing. The next sync doesn't try again, or say anything.
- A removal that's answered like that is printed as done six times in one run, which then exits with 1.
- If staff tidy away the address that Ann has moved from, and the mailer reports `erased`, the next
  sync erases her current address from both services, with no way back but a new signup.
- An address that's only in somebody else's event, as a referrer, can't be erased. `erase` says that
  neither service knows it, and history.json keeps it.

Lost mail:
- An unconfirmed form with Ann's address and null `topics` takes her off both lists. Anyone could send
  one, if that's how the landing page reports a form with no boxes ticked.
- A signup whose times have no zone never counts, and its owner is removed with exit code 0.
- Correcting either event on the service doesn't bring her back.
