# Reviews

## 2027-01-08, at 5c8bfed
One bug, seen on the built server.

### Bug: with memory full, a busy station is never sent a blocked card's removal
**Input**
1. Start with `STET_MEMORY=128M`, as test/full_store.stet does. Add an issuer, and cards whose ids are
   the numbers from 0 to 19,999, in 14 hex digits.
2. Add a station with capacity 300. Report 20,000 visits, a minute apart and going back in time, by
   the first 5,000 cards in turn. Sync until there are no changes. It holds card 0.
3. Add other stations, and report 20,000 visits for each, until a report gets 507.
4. Block card 0, which gets 200. Sync the first station from its version.

**Right answer:** 200, beginning with card 0's removal, and the card is `withdrawn` after the next sync.
NOTES.md says that if the store has no room for a sync, a station that might hold blocked cards is
sent their removals one at a time. README.md says that cards are still withdrawn when memory is full,
as long as the store's reserve lasts. It did last: 100 later blocks got 200, and quieter stations got
their removals.

**What it did:** every sync got 507 `memory`, "the service's memory is full, either with stored data
or…". That was still so 30 seconds later, and after a restart. The card stayed `blocked` and on the
station's list, where it works offline at the network's cost. A restart with 256M let it through.

It depends on the station's size and the memory limit. Each of these is within the API's limits, and
synced before memory filled:

| Capacity | Visits | Different cards | Length of ids | 507 at | Removal sent at |
|-|-|-|-|-|-|
| 300 | 20,000 | 1,000 | 14 | | 128M |
| 300 | 20,000 | 5,000 | 14 | 128M | 256M |
| 2,000 | 3,000 | 3,000 | 36 | 128M | 512M |
| 300 | 20,000 | 20,000 | 14 | 256M | 512M |
| 2,000 | 20,000 | 20,000 | 36 | 512M | 1G |

### For the owner to decide
README.md or NOTES.md names each of these gaps. I tried them, and each could hurt someone.
1. **A restore can move a stolen card's cost to its issuer.** Back up, block A, and report a €50 charge
   that began after that: the network pays. Restore, and resend the block and the charge as the steps
   say: the issuer pays, with `before_block`. That's against NOTES.md's rules 5 and 6, and an issuer
   can't give the block's real time.
2. **A restore can put a withdrawn card back on the lists.** The steps let stations in before issuers
   have resent their blocks. In the same run, the station's first batch after its wipe added A.
3. **A refused replacement leaves a stolen card active.** With memory full, `POST /cards/:id/replace`
   got 507 and blocked nothing, though a plain block got 200.
4. **A station with a slow clock bills the issuer.** A charge that arrived after the block, but was
   dated just before it, got `before_block`.
5. **One card's 20,000 visits wipe out a station's history.** The list shrank to that card, and was
   empty once it was blocked.
6. **Sending back the `capacity` that's shown cancels a pending one.** With `capacity` 4 and
   `pending_capacity` 1, `{"capacity":4,"batch_limit":5}` dropped the 1. A form that's filled from
   `GET /stations/:id` would do that. This belongs with the open question in NOTES.md.
7. **Retiring a unit that still works makes `withdrawn` untrue.** A blocked card that it held showed as
   withdrawn at once.
8. **The network pays for a card that's added late,** even if the charge is sent again afterwards.
9. **A station whose clock is an hour fast has its new visits ignored.** Only its own receipt says so.

### What else I tried, and found right
- 45 random histories of 500 steps, against a model of the stations and the ranking. They had 3,200
  changes of limits (980 left pending), lost replies, late and repeated syncs, half-applied batches,
  wipes, blocks, replacements, retirements, 114 kills and 191 restores by README.md's steps. No list
  overflowed, no held card showed as withdrawn, and each station ended with its best cards.
- New limits with odd numbers, nulls, unknown or doubled fields, odd ids, wrong callers and reused
  idempotency keys. Also two calls racing a sync, and 2,000 cards lowered to 1 and raised mid-batch.
- 6,000 charges, each sent by two callers at once through four kills, while a reader followed `since`.
  None was lost or doubled. Also extreme dates, leap seconds, and forged or swapped cursors.
- Each data file cut short or removed, which was either harmless or refused at startup. Also the data
  reached through a link, a second server on the same data, and README.md's example.

I didn't try a full disk, or moving the server's clock.
