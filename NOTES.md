# Notes

## Rules that must always hold
"A restore" here means one that follows README.md's steps.

### Lists
1. A station's list never exceeds its capacity, even partway through an update or after a restore,
   through lost replies and late or repeated requests.
2. Removals of blocked cards always go before additions, and a blocked card is never added. After a
   restore, neither is a card whose block was resent in time.
3. A station never gets more changes in a batch than it can take.
4. Once its connection is good, a station ends up with the best cards for the capacity that was last
   accepted for it.

### Withdrawal
5. A card counts as withdrawn everywhere only when every station that might hold it has confirmed, or
   has been retired. So no restore, retirement or replacement, and no lost reply or late or repeated
   request, makes it withdrawn while a station in service might hold it. It then stays withdrawn, even
   through `POST /restored`.
6. With memory full, and while the reserve lasts, a station that might hold a blocked card is sent its
   removal, however busy it has been.

### Blocks and charges
7. A block is backdated only while some station is marked, and none has wiped since the latest
   `POST /restored`. None is ever moved. None is refused for its body, unless that's over 128 KiB,
   which gets 413 as in any request.
8. An issuer never pays for a charge that began after it had blocked the card. One that arrives before
   the block began before it, whatever its date. For one that arrives later, its date decides. That
   goes for a resent charge after a restore too, if the block was resent in time.
9. A charge is counted once, and who pays for it never changes.

### Stations and their visits
10. A retired station stays retired, is never sent a change, and holds up no withdrawal.
11. A station's replacement happens whole or not at all, and loses or doubles no visit, even with
    20,000 of them.
12. Changing a station's limits changes no card's status, and no other station.
13. A station never has over 20,000 visits kept, and none is dropped while an older one stays.

### Access
14. Nobody sees or changes another issuer's cards and charges, or speaks for another station.

## Other rules

### Ids
- Issuers and stations share one set of ids. Those, and a charge's id, have 1 to 48 letters, digits,
  hyphens or underscores.
- A card's id has 1 to 36 capital letters, digits or hyphens. It's unique across issuers and is never
  used again, so adding it a second time gets 409 `id_taken`. Otherwise another issuer's card is a 404.

### Cards
- Cards have no quota.
- Blocking a card again changes nothing. A card can be replaced once, whether or not it's blocked.
- A block's body is read as JSON whatever its content type, and its other fields are skipped.

### Visits and the ranking
- A visit is ignored if its card is unknown or was blocked by then, if it's 90 days old, or if it's
  over 5 minutes in the future. So a station whose clock is further ahead than that has its new visits
  ignored, and only its own receipt says so.
- A visit whose `card` is text, but no valid id, is ignored too. Anything else that's malformed gets
  400 for the whole report.
- The same card, station and time count once. A charge isn't a visit, so a station reports both.
- A well-formed report from a station in service deletes its expired visits even if it repeats an
  idempotency key or is then refused. One that gets 507 records nothing.
- A station's latest 20,000 visits go by their `at`, and at equal times the lower card id is dropped
  first. The receipt counts before that, so a dropped visit that's sent again is `recorded` again.
- A tie in the ranking goes to the later visitor, and then to the lower id of the original card.
- A card leaves a list after 90 days with no visit, even if there's room for it.

### Syncs
- An unconfirmed batch is sent again under the same version while it's still right, except that a
  sync from version 0 always gets a new one. So versions may skip numbers.
- If a station confirms a batch that has since been replaced, its changes may be sent again.
- A version that's older than the confirmed one, or newer than any sent, gets `unknown_version` and
  changes nothing. It may be a delayed request, so a withdrawn card stays withdrawn.
- A station that reports version 0 still has to confirm each removal, unless that lifts its mark.

### A station's limits, retirement and replacement
- A call for new limits gets 400 if either number is null.
- A later call's `capacity` takes the place of a pending one. So sending back the `capacity` that
  `GET /stations/:id` shows cancels the pending one.
- A batch that was sent before the batch limit fell can still be confirmed. If it's too long for the
  new limit, it's never sent again.
- A retired station still shows its capacity, any pending one, its batch limit and its last
  `confirmed_version`. Its visits are kept until it's replaced.
- A station's replacement is refused for a bad body (400) ahead of an unknown `:id` (404).

### Restores
- A marked station shows no `holds` and no unconfirmed batch, and its known cards are `in_doubt`. Its
  visits and charges are taken as usual.
- `wiped` has to be text, and is ignored from a station that isn't marked.
- When a mark is lifted, `confirmed_version` jumps to the emptied list's version, so every earlier
  one but 0 is too old.
- Retiring a marked station isn't a wipe, so blocks are still backdated while another is marked.
- If the latest `POST /restored` was made by a version without dated blocks, none is backdated until
  it's called again.

### Charges
- A charge is 0 to 10,000,000 euro cents, and charges have no quota.
- Stations are trusted, so a charge is taken, and has the same payer, whether or not its card was on
  the list. It's taken however wrong the station's clock is, if its time is in the years 0 to 9999 UTC.
- Sending a charge again returns the first decision. Other details under the same id get 409.
- A charge's `received_at` is the server's time, or a microsecond after the last charge's if that's
  later. So if the clock was once ahead, it stays ahead until the clock catches up.

### Paged lists
- A parameter that a list doesn't have gets 400 even if it's empty, and ahead of an unknown card's 404.
- An empty `behind_since` gets 400.

### Idempotency keys
- A write that takes a key gets 429 once its caller has used 100,000 of them in a day.
- A retired station's report of visits, or a call for its limits, gets 410 even if it repeats the key
  of one that was taken.

### A full store
- A call for new limits, or a station's replacement, may get 507.
- If there's no room to plan or save a sync, a station that might hold blocked cards is sent their
  removals one at a time, and then no changes. A marked station's code is taken too. Any other station
  gets 507. Additions are sent again later.
