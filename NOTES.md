# Notes

## Open questions
- **Which services?** SPEC.md names neither, so both are taken to speak one small API. Real ones
  will need an adapter.
- **Can an address pass to somebody else?** Addresses that a change has ever linked count as one
  person for good. If a stranger signs up with an address that its owner has moved away from, mail
  follows the stranger, who gets no welcome, and the earlier owner's mail stops.
- **What about subscribers who were imported by hand?** Nothing justifies mailing someone who has no
  confirmed signup in either history, so the first run removes them.

## Rules that must always hold
1. Once I've unsubscribed, on either service and at any of my addresses, I get no mail until I sign
   up again and confirm that new signup.
2. If it isn't certain that my yes came after my no, I get no mail.
3. I get mail only at my current address, and only on topics that I chose.
4. I get at most one welcome, even if I change my address or a run dies halfway.
5. Nothing that the command writes is ever taken for my consent.
6. What I've left is removed before anything is added for me.
7. If I'm mailed, the command can show the events that justify it.
