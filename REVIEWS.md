# Reviews
Each review describes the commit that it names. Both bugs below have since been fixed, and so have the
first review's gaps 1 and 2. The other gaps stand.

## 2027-01-08, at 5c8bfed
One bug, seen on the built server.

### Bug: with memory full, a busy station is never sent a blocked card's removal
**Input**
1. Start with `STET_MEMORY=128M`, as test/full_store.stet does. Add an issuer, and cards whose ids are
   the numbers from 0 to 19,999, in 14 hex digits.
2. Add a station with capacity 300. Report 20,000 visits, a minute apart and going back in time, by
   the first 5,000 cards in turn. Sync until there are no changes. It holds card 0.
3. Add other stations, and report 20,000 visits for each, until a report gets 507.
4. Block card 0, which gets 200. Sync the first station from its version.

**Right answer:** 200, beginning with card 0's removal, and the card is `withdrawn` after the next sync.
NOTES.md says that if the store has no room for a sync, a station that might hold blocked cards is
sent their removals one at a time. README.md says that cards are still withdrawn when memory is full,
as long as the store's reserve lasts. It did last: 100 later blocks got 200, and quieter stations got
their removals.

**What it did:** every sync got 507 `memory`, "the service's memory is full, either with stored data
or…". That was still so 30 seconds later, and after a restart. The card stayed `blocked` and on the
station's list, where it works offline at the network's cost. A restart with 256M let it through.

It depends on the station's size and the memory limit. Each of these is within the API's limits, and
synced before memory filled:

| Capacity | Visits | Different cards | Length of ids | 507 at | Removal sent at |
|-|-|-|-|-|-|
| 300 | 20,000 | 1,000 | 14 | | 128M |
| 300 | 20,000 | 5,000 | 14 | 128M | 256M |
| 2,000 | 3,000 | 3,000 | 36 | 128M | 512M |
| 300 | 20,000 | 20,000 | 14 | 256M | 512M |
| 2,000 | 20,000 | 20,000 | 36 | 512M | 1G |

### For the owner to decide
README.md or NOTES.md names each of these gaps. I tried them, and each could hurt someone.
1. **A restore can move a stolen card's cost to its issuer.** Back up, block A, and report a €50 charge
   that began after that: the network pays. Restore, and resend the block and the charge as the steps
   say: the issuer pays, with `before_block`. That's against NOTES.md's rules 5 and 6, and an issuer
   can't give the block's real time.
2. **A restore can put a withdrawn card back on the lists.** The steps let stations in before issuers
   have resent their blocks. In the same run, the station's first batch after its wipe added A.
3. **A refused replacement leaves a stolen card active.** With memory full, `POST /cards/:id/replace`
   got 507 and blocked nothing, though a plain block got 200.
4. **A station with a slow clock bills the issuer.** A charge that arrived after the block, but was
   dated just before it, got `before_block`.
5. **One card's 20,000 visits wipe out a station's history.** The list shrank to that card, and was
   empty once it was blocked.
6. **Sending back the `capacity` that's shown cancels a pending one.** With `capacity` 4 and
   `pending_capacity` 1, `{"capacity":4,"batch_limit":5}` dropped the 1. A form that's filled from
   `GET /stations/:id` would do that. This belongs with the open question in NOTES.md.
7. **Retiring a unit that still works makes `withdrawn` untrue.** A blocked card that it held showed as
   withdrawn at once.
8. **The network pays for a card that's added late,** even if the charge is sent again afterwards.
9. **A station whose clock is an hour fast has its new visits ignored.** Only its own receipt says so.

### What else I tried, and found right
- 45 random histories of 500 steps, against a model of the stations and the ranking. They had 3,200
  changes of limits (980 left pending), lost replies, late and repeated syncs, half-applied batches,
  wipes, blocks, replacements, retirements, 114 kills and 191 restores by README.md's steps. No list
  overflowed, no held card showed as withdrawn, and each station ended with its best cards.
- New limits with odd numbers, nulls, unknown or doubled fields, odd ids, wrong callers and reused
  idempotency keys. Also two calls racing a sync, and 2,000 cards lowered to 1 and raised mid-batch.
- 6,000 charges, each sent by two callers at once through four kills, while a reader followed `since`.
  None was lost or doubled. Also extreme dates, leap seconds, and forged or swapped cursors.
- Each data file cut short or removed, which was either harmless or refused at startup. Also the data
  reached through a link, a second server on the same data, and README.md's example.

I didn't try a full disk, or moving the server's clock.

## 2027-01-08, a second review, at 5362dd8
One more bug, seen on the built server. It's milder than the one above, which is still open.

### Bug: with memory full, a busy station's expired visits are never deleted
**Input**
1. Start with `STET_MEMORY=128M`. Add an issuer, and cards whose ids are the numbers from 0 to 499, in
   14 hex digits. Add 192 stations.
2. For one station after another, send 40 reports, each with a visit by all 500 cards. Date the reports
   a millisecond apart, so that they turn 90 days old 90 seconds after this step began. Stop at the
   first 507, which came at the 151st station.
3. Wait until every visit has expired. Have each of the first 150 stations report one visit, dated now.

**Right answer:** 200 with `recorded` 1, after which there's room again. NOTES.md says that a station's
expired visits are deleted when it next reports any. README.md lets any request be refused when memory
is full, but this one would delete 20,000 visits and add one, and nothing else clears them out.

**What it did:** all 150 reports got 507 `memory`, and so did empty ones, and `POST /cards`. That was
still so 30 seconds later, and after a restart. So the service stayed full of three million visits that
count for nothing. A restart with 256M let the reports through, and after that 128M was enough again.

It takes thousands of expired visits at one station, as after weeks of silence or of refused reports.

| Expired visits at each station | Length of ids | 507 at | Deleted at |
|-|-|-|-|
| 5,000 | 14 | | 128M |
| 10,000 | 14 | 128M | |
| 20,000 | 14 | 128M, 256M | |
| 20,000 | 36 | 256M, 512M | 1G |

### For the owner to decide
These follow from gaps that README.md or NOTES.md names. I moved the clock in scenario tests, and stood
in for a full disk by failing the built server's writes once its data passed a fixed size.
1. **A block keeps a wrong clock's time for good.** With the server's clock an hour fast, block A at
   10:00, and then put the clock right. A charge that began at 10:20 and arrived at 10:30 got
   `before_block`, so the issuer pays, against NOTES.md's rule 5. Blocking again didn't move the time.
   With the clock reset to 1970, the block was dated before the card was added, and the network paid
   for a charge from 20 minutes before it.
2. **A clock that's far ahead erases visits.** With the server's a year fast, one report deleted its
   station's whole history. Once the clock was right, the next sync removed every card from its list.
3. **On a full disk, a few blocks can use up the reserve.** I had 3,000 stations holding the same 300
   cards, and a reserve of 120 MB. Taking one card off one station used 18 KB. Two cards were withdrawn,
   but the third stayed on 2,419 stations, whose syncs got 507. After 24 more blocks, those got 507 too,
   even after a restart. With room again, the card was withdrawn. With 200 stations, 40 cards were.
4. **After a restore, following `since` shows old charges as new.** An issuer had read two charges that
   the restore lost. Once they were resent, it got both again, each with a new `received_at`. README.md
   says that only the last one repeats, so a reader that doesn't compare `station` and `id` bills twice.
5. **After a restore, another issuer can take a lost card's id.** The real issuer then got 409 for
   resending the card and 404 for blocking it, and the operator can't block it either.

I also noticed that `/healthz` still answers 200 when the data folder has been removed or replaced, and
blocks get 503.

### What else I tried, and found right
- Data written by three earlier versions (895bfcf, 73f3e8e and f39d6e6), after a kill or a clean stop,
  with 1,500 charges and an unconfirmed removal. Nothing was lost. Going back was refused at startup.
- Twelve copies of the data folder taken while charges were arriving. Each had every charge acknowledged
  before it began. With the folder replaced, overwritten or removed in use, no block was acknowledged.
- 36 flipped bits in the data files. Each was harmless, refused at startup or a 500, and none gave a
  wrong answer. With a file of charges damaged, a card was still blocked and its removal sent.
- With memory full: withdrawing 12 cards from 200 stations, 2,000 blocks, replacing a token, a charge,
  and retiring marked stations with 2,000 cards.
- `behind_since` with 600 stations that each hold 2,000 blocked cards (0.7 s), a block among 800 syncs
  at once by the largest station (30 ms), and a card replaced 3,000 times.
- NULs, emoji and very long text for a visit's card, odd spellings of times, and one idempotency key
  used by several issuers.

I didn't try a disk that was really full, or a power cut.
