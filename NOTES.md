# Notes

## Open questions for the owner
- Should a block be taken even if its body is over 128 KiB? The server refuses any such request with
  413 before a route sees it, as it always has. I took rule 16 to be about what a body holds, since
  with no limit, one caller could fill memory.
- Should blocks be backdated after a restore that marks no station, as when all are retired? Rule 16
  says no, so a retired station's resent charges by a stolen card would go to its issuer. To keep
  rule 17 too, README.md's steps have the operator add a spare station in that case.

## Rules that must always hold
1. A station's list never exceeds its capacity, even partway through an update.
2. Removals of blocked cards always go before additions, and a blocked card is never added.
3. A card counts as withdrawn everywhere only when every station that might hold it has confirmed,
   or has been retired. It then stays withdrawn, even through `POST /restored`.
4. A station never gets more changes in a batch than it can take.
5. An issuer never pays for a charge that began after it had blocked the card. One that arrives
   before the block began before it, whatever its date. For one that arrives later, its date decides.
6. A charge is counted once, and who pays for it never changes.
7. Nobody sees or changes another issuer's cards and charges, or speaks for another station.
8. A station never has over 20,000 visits kept, and none is dropped while an older one stays.
9. After a restore by README.md's steps, no list exceeds its capacity, and no card shows as withdrawn
   while a station in service holds it, through lost replies and late or repeated requests.
10. A retired station stays retired, is never sent a change, and holds up no withdrawal.
11. Retiring or replacing a station never makes a card withdrawn while a station in service might hold
    it.
12. A station's replacement happens whole or not at all, and loses or doubles no visit, even with
    20,000 of them.
13. Once its connection is good, a station ends up with the best cards for the capacity that was last
    accepted for it.
14. Changing a station's limits changes no card's status, and no other station.
15. With memory full, and while the reserve lasts, a station that might hold a blocked card is sent its
    removal, however busy it has been.
16. A block is backdated only while some station is marked, and none has wiped since the latest
    `POST /restored`. None is ever moved, or refused for its body.
17. After a restore by README.md's steps, a card whose block was resent in time is never added to a
    list, and its issuer pays for no resent charge dated at or after that block.

## Other rules
- A blocked card's cost passes to the network at the block, with no grace period. The station's clock
  dates a charge.
- A replaced card is blocked at once.
- An issuer may see that its card lost a place at a station.
- Stations are trusted, so who pays doesn't depend on whether the card was listed.
- Cards and charges have no quota.
- Silence is never a confirmation, however long it lasts.
- A restore may not be undone by restoring a later backup.
- Issuers and stations share one set of ids. Those, and a charge's id, have 1 to 48 letters, digits,
  hyphens or underscores.
- A lower capacity is pending while the station is marked, or its `holds` and `in_doubt` together are
  more than that. A later call's `capacity` takes the place of a pending one.
- A call for new limits gets 400 if either number is null. It may get 507 if the store is full.
- A batch that was sent before the batch limit fell can still be confirmed. If it's too long for the
  new limit, it's never sent again.
- A card's id has 1 to 36 capital letters, digits or hyphens. It's unique across issuers and is never
  used again, so an issuer can learn that an id is taken. Otherwise another issuer's card is a 404.
- Blocking a card again changes nothing. A card can be replaced once, whether or not it's blocked.
- A block's body is read as JSON whatever its content type, and its other fields are skipped.
- Retiring a marked station isn't a wipe, so blocks are still backdated while another is marked.
- If the latest `POST /restored` was made by a version without dated blocks, none is backdated until
  it's called again.
- A visit is ignored if its card is unknown or was blocked by then, if it's 90 days old, or if it's
  over 5 minutes in the future. The same card, station and time count once.
- A visit whose `card` is text, but no valid id, is ignored too. Anything else that's malformed gets
  400 for the whole report.
- A charge isn't a visit. A station reports both.
- A tie in the ranking goes to the later visitor, and then to the lower id of the original card.
- A card leaves a list after 90 days with no visit, even if there's room for it.
- Any well-formed report from a station in service first deletes its visits that are 90 days old, even
  if it's empty, repeats an `idempotency-key` or is then refused. One that gets 507 records nothing.
- A station keeps the 20,000 visits with the latest `at`, and at equal times drops the lower card id
  first. The receipt counts before that, so a dropped visit that's sent again is `recorded` again.
- An unconfirmed batch is sent again under the same version while it's still right, except that a
  sync from version 0 always gets a new one. So versions may skip numbers.
- If a station confirms a batch that has since been replaced, its changes may be sent again.
- A station that reports version 0 still has to confirm each removal, unless that lifts its mark.
- `wiped` has to be text, and is ignored from a station that isn't marked.
- A marked station shows no `holds` and no unconfirmed batch, and its known cards are `in_doubt`. Its
  visits and charges are taken as usual.
- When a mark is lifted, `confirmed_version` jumps to the emptied list's version, so every earlier
  one but 0 is too old.
- A version that's older than the confirmed one, or newer than any sent, gets `unknown_version` and
  changes nothing. It may be a delayed request, so a withdrawn card stays withdrawn.
- A charge is 0 to 10,000,000 euro cents, and is accepted whether or not its card was on the list.
  Sending it again returns the first decision. Other details under the same id get 409.
- A charge's `received_at` is the server's time, or a microsecond after the last charge's if that's
  later. So if the clock was once ahead, it stays ahead until the clock catches up.
- A parameter that a list doesn't have gets 400 even if it's empty, and ahead of an unknown card's 404.
- An empty `behind_since` gets 400.
- A retired station still shows its capacity, any pending one, its batch limit and its last
  `confirmed_version`.
- A retired station's report of visits, or a call for its limits, gets 410 even if it repeats the
  `idempotency-key` of one that was taken. Its visits are kept until it's replaced.
- A station's replacement is refused for a bad body (400) ahead of an unknown `:id` (404).
- A block, a sync, a retirement and `POST /restored` ignore `idempotency-key`. Other writes, including
  a replacement, get 429 once their caller has used 100,000 keys in a day. A card's replacement that's
  refused blocks nothing.
- A full store still takes a retirement. A station's replacement may get 507.
- If there's no room to plan or save a sync, a station that might hold blocked cards is sent their
  removals one at a time, and then no changes. A marked station's code is taken too. Any other station
  gets 507. Additions are sent again later.
- A charge is taken however wrong the station's clock is, if its time is in the years 0 to 9999 UTC.
