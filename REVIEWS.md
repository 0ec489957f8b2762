# Reviews

## 2027-01-08, at b98929a
Two bugs, neither in the new log. I ran the built program against the demo's services, with:
- 400 random stories of two people and 30 acts each, with moves, old links, imports and erasures.
  The lists, the welcomes, the dry runs, the log and the erased folder all matched a separate model.
- A log that was linked, cut short, deleted during a run, over the file size limit, in CR LF, or
  also the run's own output. A history that was cut short or lost, and two runs at once.
- Odd addresses, dates and JSON, 21 kinds of reply to an addition and a welcome, calls that hang, a
  kill during a welcome, and 500,000 people of whom some keep acting during the run.

Ann is ann@example.com. To join is to sign up and confirm on the landing page.

### Bugs
**1. An erased address stays readable in somebody else's event, and `erase` reports success.**
- Input: Ann joins. Bob joins, and his events have the extra field
  `"note": "ann@example.com's friend"`. Run `sync`, and then `erase ann@example.com`.
- Right answer: no file in the folder has her address. Rule 11 says so, and NOTES.md says that an
  event that mentions it is saved without such fields. That works for `by ann@example.com.`
- What happened: `erase` printed `data: erase ann@example.com` and exited with 0, and history.json
  still had the note. It's also saved if it comes after the erasure, and erasing again leaves it.
- These notes stay too:
  - `“ann@example.com”`, `ann@example.com’s friend`, `ann@example.com—a friend`,
    `紹介者：ann@example.com`, and her address after a no-break space
  - `https://x.test/?next=%2Fjoin%3Fref%3Dann%40example.com` and `from%20ann@example.com`
  - `by r&d@example.com` and `by a=b@example.com`, when that's the address that's erased

**2. Removals that time out on one service hold up those on the other, by about 40 seconds each.**
- Input: four people join, then Ann, and they're synced. The four unsubscribe on the mailer, and Ann
  on the landing page. The landing page now answers its GETs, but hangs on `POST /removals`. The
  mailer is healthy. Run `sync`.
- Right answer: Ann is off the mailer within seconds, or at least after a wait that doesn't grow with
  other people's failures. NOTES.md says "No failed write holds up another removal", and hers is the
  one that stops mail.
- What happened: her removal was sent after 162 seconds. With 20 people in place of four, it hadn't
  been sent when I stopped the run after 500 seconds.

### Gaps for the owner to decide
I saw each of these. README.md, NOTES.md or the ticket names or allows them, but they can hurt
someone.

Unwanted mail:
- **Losing the folder resubscribes someone who was erased,** if the services still show their old
  signup, as API.md allows. After `erase`, a sync with an empty folder put Ann back on both lists and
  exited with 0, though both histories said `erased`. So did one with an older backup. README.md
  only warns about the backup, and the default folder depends on where the command is run.
- One byte that isn't UTF-8, in the name in Bob's event, counts as a page that makes no sense. The
  run exits with 3 and removes nobody, so Ann's unsubscribe waits for it, despite rule 8.
- Each of these ends in mail, with exit code 0: a contact that's deleted with no event; an
  unsubscribe dated 1970 that's the address's first event on that service; a broken unsubscribe that
  changed no contact and is then deleted; a hidden topic drop that another change follows before a
  sync; and an unsubscribe that a service reports in the command's name.
- Someone who unsubscribes on the landing page as their welcome is sent gets it, and is then removed.
- A busy list makes a run slow, and unsubscribes wait for its round to end. With 500,000 people, 200
  newcomers took 10 seconds. With five unsubscribes a second they took 115, and one waited for 54.

Erasing:
- If a stranger joins at an address that Ann has moved from, her mail stops. Erasing the stranger
  then erases Ann's new address from both services too.
- A renamed log (sync.log.1) keeps the person's lines, while `erase` reports success. An address also
  stays if it's in the name of somebody else's topic, or if only the log has it.

Lost mail and welcomes:
- A welcome that's answered with 408 or 499 counts as in doubt and is never sent, though API.md says
  that a 4xx means that nothing was sent. While the mailer answers 500, each run costs one welcome.
- A signup that's read while this machine's clock is just over five minutes slow never counts. Its
  owner is taken off the list, and `why` says that there's no confirmed signup.
- Someone who was imported by hand is removed.

What support won't find in the log:
- A welcome during which the run was killed, even by SIGTERM. It's never tried again, it has no
  "(in doubt)" line, and the next run says nothing and exits with 0.
- A removal that was made, but whose replies were lost. The mail stops, and the run exits with 0.
- The removal of someone who joins again within five minutes of being erased.
- A whole last line whose line break is missing, as an editor may leave it. The next line replaces it.
- Anything, if sync.log is a link out of the folder. Each sync with a line to add exits with 1, and
  after an erasure every sync does, even if the link is to /dev/null.
