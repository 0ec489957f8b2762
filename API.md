# What the two services have to offer
Both speak JSON and take a bearer token. Addresses are compared without regard to ASCII case.

## `GET /events?after=SEQ`
The service's history, oldest first, a page at a time. The first call has `after=0`.

    {"last_seq": 812, "events": [
      {"seq": 41, "at": "2027-01-07T10:00:00Z", "by": "person", "address": "ann@example.com",
       "type": "signed_up", "topics": ["news"]}
    ]}

`seq` rises with each event, and `last_seq` is that of the newest, or 0 if there's none. `by` is
`person` only for what the address's owner did. For the command's writes it has to be the `by` that
the command sent, `consent-sync`. Anything else means staff or the service itself.

The history has to be whole at the first run. After that, a service may forget an event once a sync
that began after it has exited with 0 or 1. Having sent it isn't enough: `why` and a dry run save
nothing, and a sync can die before it saves. It may not renumber events, or lower `last_seq`. It
mends an event whose `seq` or `address` can't be read by sending it whole, under its own number.

| `type` | Other fields | Meaning |
|-|-|-|
| `signed_up` | `topics` | The signup form was sent, with all the topics that are wanted. |
| `confirmed` | `signup_seq` | The link that was mailed for that signup was followed. |
| `topic_on`, `topic_off` | `topic` | One topic was chosen or dropped. |
| `address_changed` | `new_address` | The address was changed. If the person did it, the service has verified the new one. |
| `bounced` | | Mail failed for good. A passing failure isn't reported. |
| `unsubscribed` | | No more mail is wanted. A spam complaint is reported this way too. |
| `erased` | | The contact was deleted, at its owner's request or by `POST /erasures`. |
| `welcomed` | | A welcome was sent. |

Any other event is taken for a possible unsubscribe, unless it's by `consent-sync`. So leave out
opens and clicks.

## `GET /contacts?page=TOKEN`
The list as it stands, with those who've been taken off it. The first call has no `page`, and the
last page has no `next`.

    {"next": "p2", "contacts": [
      {"address": "ann@example.com", "subscribed": true, "topics": ["news"], "version": 42}
    ]}

`version` is the `seq` of the last event that changed the contact, and that event should be in the
history by the time the contact shows it. A signup that isn't confirmed subscribes nobody. A contact
that's off the list may have null or missing `topics`.

## `POST /removals`
    {"by": "consent-sync", "address": "ann@example.com"}
    {"by": "consent-sync", "address": "ann@example.com", "topics": ["offers"]}

Takes the contact off the list, or with `topics`, off just those. It may be sent twice.

## `POST /erasures`
    {"by": "consent-sync", "address": "ann@example.com"}

Deletes any contact with this address, and reports `erased`. It has to succeed even if there's no
such contact, and it may be sent twice. The history may go on showing the address's earlier events,
or leave them out.

## `POST /subscriptions`
    {"by": "consent-sync", "address": "ann@example.com", "topics": ["news"], "if_version": 42}

Puts the contact on the list with these topics. If its version isn't `if_version`, the service has
to change nothing and answer 409. `if_version` is null for a contact that mustn't exist yet.

## `POST /welcomes`, on the mailer only
    {"by": "consent-sync", "address": "ann@example.com", "if_version": 43}

Sends the welcome message, or answers 409 as above. The mailer needn't detect repeats. A 4xx, or a
503 with Retry-After, has to mean that nothing was sent.
