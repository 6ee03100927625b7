# Offline charging card lists

A charging station has to keep working when its connection drops, but it can store only a few hundred
cards. This HTTP service chooses the cards for each station's list, by how often and how lately they
visited. When a card is blocked, the service takes it off those lists before it adds any other. When a
station reports a charge that it allowed offline, the service decides whether the card's issuer or the
charging network pays.

It has three kinds of caller, and each caller has its own token.
- **The operator** runs the network. It adds the issuers and the stations, sets the stations' limits,
  and retires those that break.
- **An issuer** gives cards to drivers. It adds, blocks and replaces its cards, and reads their charges.
- **A station** reports its visits and its offline charges. It also *syncs*, which confirms the last
  batch of changes to its list and fetches the next.

## Trying it
Run this in a shell at the project's top. It needs `stet`, `curl` and port 8080. A card earns a place on
a station's list, and is then lost and replaced while the station is offline.

```sh
stet build
export OPERATOR_TOKEN=$(od -An -N24 -tx1 /dev/urandom | tr -d ' \n')
DATA=$(mktemp -d) tmp/main 2>tmp/log &
curl -s -o /dev/null --retry 5 --retry-connrefused 127.0.0.1:8080/healthz

call() { curl -s "127.0.0.1:8080$2" -H "authorization: Bearer $1" ${3:+--json} ${3:+"$3"}; echo; }
token() { sed 's/.*"token":"\([^"]*\)".*/\1/'; }
a_second_later() { sleep 1; date -u +%FT%TZ; }

# The operator adds an issuer and a station, and the issuer adds a card.
issuer=$(call $OPERATOR_TOKEN /issuers '{"id":"laadpas"}' | token)
station=$(call $OPERATOR_TOKEN /stations '{"id":"delft","capacity":300}' | token)
call $issuer /cards '{"id":"04A1"}'

# The card visits the station, and so gets onto its list.
call $station /visits '{"visits":[{"card":"04A1","at":"'$(a_second_later)'"}]}'
call $station /sync '{"version":0}'   # version 1: [{"add":"04A1"}]

# The station goes offline. The card charges there before it is replaced, and again afterwards.
before=$(a_second_later)
call $issuer /cards/04A1/replace '{"id":"04B2"}'
after=$(a_second_later)

# Back online, the station reports both. The issuer pays for the first, and the network for the second.
call $station /charges '{"id":"1","card":"04A1","started_at":"'$before'","cents":1250}'
call $station /charges '{"id":"2","card":"04A1","started_at":"'$after'","cents":4000}'

# The old card is withdrawn once the station has confirmed its removal.
call $station /sync '{"version":1}'   # version 2: [{"remove":"04A1"},{"add":"04B2"}]
call $issuer /cards/04A1              # blocked
call $station /sync '{"version":2}'   # no changes
call $issuer /cards/04A1              # withdrawn

kill $!
```

## Terms
- A station's **capacity** is how many cards its list may have. Its **batch limit** is how many changes
  it can take in one batch.
- A card is **in doubt** at a station when the service can't tell whether the station has it, usually
  because the batch that adds or removes it hasn't been confirmed. A station **might hold** both the
  cards that it has confirmed and those in doubt.
- A **blocked** card has been stopped for good by its issuer. It becomes **withdrawn** once no station
  might hold it.
- A station is **in service** until the operator **retires** it.
- After a restore from a backup, the service no longer knows what the stations hold, so each one in
  service is **marked**. A marked station gets no changes until it has wiped its list, and has said so
  by sending back the **wipe code** that it was given.
- The **store** holds the service's data. When memory or the disk is full, it refuses writes that add
  data, with 507. It keeps back a little room, **the reserve**, so that cards can still be blocked and
  taken off the lists, and stations retired.
- An **idempotency key** makes a write safe to retry. A caller chooses one, and sends it in the header
  `idempotency-key`. A repeat within a day isn't carried out again, and gets the first reply, unless that
  had a token in it. A block, a sync, a retirement and `POST /restored` ignore the key.

## Running it
`stet build` writes the server to tmp/main. It takes its settings from the environment.

| Variable | Meaning |
|-|-|
| `OPERATOR_TOKEN` | The operator's token |
| `HOST`, `PORT` | Where it listens, which is 127.0.0.1:8080 by default |
| `DATA` | The folder for its data, which is data/ by default |
| `HOSTS` | The names that it's called by. In production, set this, and put it behind a TLS proxy |
| `STET_MEMORY` | The limit on its memory, which counts as full once three quarters is in use |

To take blocked cards off the lists with memory full, 128M is enough for lists of 300 cards, however
busy their stations are. **The largest lists, of 2,000 cards, need 256M.**

## The API
Each call but `GET /healthz` has a bearer token. Bodies are JSON, and times are RFC 3339. A body over
128 KiB gets 413, even a block's. An error is `{"error": code, "message": …}`.

| Caller | Route | Body | What it does |
|-|-|-|-|
| operator | `POST /issuers` | `id` | Adds an issuer, and shows its token once |
| operator | `POST /stations` | `id`, `capacity`, `batch_limit` (20 if left out) | The same for a station. Both numbers are 1 to 2,000 |
| operator | `POST /accounts/:id/token` | | Replaces an issuer's or a station's token |
| operator | `GET /stations` | | Lists the stations in order of id, or with `?behind_since=` those that hold up withdrawals |
| operator | `GET /stations/:id` | | Shows its limits, its confirmed cards, those in doubt, any unconfirmed batch, `must_wipe`, `retired_at` and `replaced_by` |
| operator | `POST /stations/:id/limits` | `capacity`, `batch_limit` or both | Changes those, and shows the same |
| operator | `POST /stations/:id/retire` | | Takes it out of service for good, and shows the same |
| operator | `POST /stations/:id/replace` | as for `POST /stations` | Retires it, and adds a station that inherits its visits |
| operator | `POST /restored` | | Marks every station in service as having to wipe, and says how many `stations` that is |
| issuer | `POST /cards` | `id` | Adds a card |
| issuer | `POST /cards/:id/block` | none, or after a restore `blocked_at` | Blocks it for good |
| issuer | `POST /cards/:id/replace` | the new `id` | Blocks it, and adds a card that inherits its visits |
| issuer, operator | `GET /cards/:id` | | Shows whether it's `active`, `blocked` or `withdrawn` everywhere |
| issuer, operator | `GET /cards/:id/stations` | | Lists the stations that might hold it |
| issuer, operator | `GET /charges` | | Lists charges in order of arrival, from `?since=` if that's given |
| station | `POST /visits` | `visits`: up to 500 of `card`, `at` | Says how many were `recorded`, `repeated` and `ignored` |
| station | `POST /sync` | `version`, and after a restore `wiped` | Confirms that version, and returns the next batch |
| station | `POST /charges` | `id`, `card`, `started_at`, `cents` | Saves an offline charge with its `payer` and `reason` |
| anyone | `GET /healthz` | | Shows that the server is running |

Stations and charges are listed in pages. Those routes take `?limit=` (up to 500) and `?from=`, which is
the `next` of the page before. To follow new charges, read to the last page, and later ask again with
`?since=` set to the last `received_at`. That repeats the last charge, and misses none.

They answer 400 to a parameter that they don't have, and to a `from` that isn't in the form of their
`next`. An empty `from` gets the first page. **A damaged `from` that still has the right form goes
unnoticed,** and can repeat or skip entries.

### Which cards are listed
A visit scores the time that's left of 90 days, so one today is worth three of 60 days ago. A station
gets the unblocked cards with the highest totals there.

Only a station's latest 20,000 visits are kept, so one card's flood of visits can push out the others'.
Its expired visits are deleted by its next report, even an empty one, and even when memory is full.

### What a station has to do
1. Send `/sync` the version of the last batch that it applied in full. A new station has an empty
   list, and version 0.
2. Apply the reply's `changes` in order. Adding a card that it has, or removing one that it lacks,
   does nothing. Use only the reply to the latest request.
3. After the last change, store the reply's `version`, and sync again until there are no changes.
4. If it's interrupted, keep the old version and sync again. The next batch is safe however far the
   last one got, and takes account of any card that's been blocked since.
5. If it loses its list or its version, or gets 409 `unknown_version`, wipe the list and go back to 0.
6. If that 409 has a `wipe` code, first wipe the list and drop any batch that it had begun. Then send
   `{"version":0,"wiped":code}`, and go on from step 2. If that's lost, send it again.
7. If it gets 410 `station_retired`, wipe the list, and from then on send only charges.

### Changing a station's limits
Either number may go up or down, within 1 to 2,000, and one that's left out stays as it was. The station
keeps its id, token, visits, version and any mark. From its next sync, its batches keep to the new batch
limit, and work towards the best cards for the new capacity. A body with neither number or a bad one
gets 400, ahead of a 404 or a retired station's 410 `station_retired`. A refusal changes nothing.

**A lower capacity waits for the list to fit,** since a list may never exceed its capacity. If the
station might hold more cards than that, or is marked, the call still gets 200, but the number shows as
`pending_capacity`. It becomes `capacity`, and that field goes, once the station has confirmed enough
removals, or sent its wipe code. So lower the numbers before a firmware update that shrinks a unit, and
wait until the station has caught up. Raise them after one that enlarges it.

### When a station breaks
A blocked card waits for every station that might hold it, however long one is silent.

**Find it.** Each entry of `GET /stations` has `id`, `must_wipe`, `retired_at`, the number of
`blocked_cards` in its `holds` and `in_doubt`, and `blocked_since`, the earliest of their blocks.
`?behind_since=` keeps the stations that must wipe, or whose `blocked_since` is that time or earlier.

**Retire it,** once you're sure that the unit will never accept a card again. The service takes your
word in place of the station's confirmation, and withdraws the cards that waited only for it. **So
retiring a unit that still works makes `withdrawn` untrue,** and it can't be undone. The station's syncs
and visits then get 410. Its charges are still taken, its token can be replaced, and its id stays taken.

**Or replace it,** which retires it too, if that isn't done yet. The new station takes over its visits,
and begins with an empty list and version 0. Old charges stay with the old one. A station can be
replaced once, and after that gets 409 `already_replaced`. A refused replacement retires nothing. If
the reply is lost, get the new station's token from `POST /accounts/:id/token`.

### After a restore from a backup
The service has forgotten what it sent since the backup, so every station in service has to start
again. The operator's steps are:
1. Keep all other callers out, from before the restored server starts. Issuers come back in step 6,
   and stations only in step 7.
2. Add the issuers and stations that were lost, each station with the capacity and batch limit that
   it was first given. Leave out those that came as replacements.
3. Repeat the lost retirements and replacements of stations, in their order. Then replace again any
   token that was replaced since the backup, and hand out the new tokens. If no station is left in
   service, add a spare one and retire it after step 6, since blocks are dated only while one is marked.
4. Call `POST /restored`, which has to get 200. It's safe to call again, but each call marks
   every station with a new code, and no earlier code works. If it gets 507, the store is full, so
   give it more disk or memory (`STET_MEMORY`) and call again.
5. Repeat the lost changes of limits for stations in service, all of them and in their order. Before
   step 4, a lower capacity would be judged by the backup's stale list.
6. Let the issuers in, and have them resend their lost cards, blocks and replacements, in their order.
   Each block carries its time (below). **Keep the stations out until every issuer is done.** A station
   that gets in sooner may be sent a stolen card, its charges by that card go to the issuer for good,
   and its wipe ends the dating of blocks for all issuers.
7. Let the stations in, and have them resend their lost visits and charges.

Until a marked station sends its code, it counts as possibly holding every card, except those that
were already withdrawn at the call. So no card becomes withdrawn until every marked station has wiped
or been retired.

**A card whose block was lost is active until that's resent.** The issuer resends it with the body
`{"blocked_at": time}`, the time that the lost block showed, so that it doesn't pay for resent charges
from then on. For a lost replacement, it sends that dated block first. The time becomes the card's
`blocked_at` only if all of these hold:
- The card isn't blocked yet.
- Some station is marked, and none has wiped since the latest `POST /restored`.
- The time is neither before the card was added nor after now.

Otherwise the body is ignored, even if it can't be read, and a new block gets the time of the call. The
reply shows which time the card has. Saved charges keep their payer.

Resending doesn't put everything right:
- The issuer's word is taken for a block's time.
- A block that's resent too late, or a card that was itself lost, gets the time of the resending. Either
  can still change a resent charge's payer.
- **Another issuer can take the id of a card that the restore lost.** Its real issuer then gets 409 for
  adding it and 404 for blocking it, and the operator can't block it either.
- Resent charges get a new `received_at`, so they look new to a reader that follows `since`. It has to
  compare `station` and `id`, or it will bill them twice.

These rules assume that:
- A station sends a code only after it has wiped, and never uses the reply to an earlier request.
- The backup is from the data's own past, and not from a stretch that an earlier restore threw away,
  or from between a restore and its `POST /restored`.
- The server's clock isn't set back, and a station is sent fewer than a million batches a second. At a
  wipe, its version jumps to the clock's microseconds, which is then beyond any that were lost. If the
  clock is behind the saved version, or past the year 2112, it jumps by a random 2^32 to 2^33 instead,
  which makes a clash very unlikely.
- A station can store any version below 2^53.

### Who pays
| When the charge arrives | `reason` | `payer` |
|-|-|-|
| The card isn't blocked | `card_not_blocked` | issuer |
| It's blocked, and the charge began before that | `before_block` | issuer |
| It's blocked, and the charge began then or later | `after_block` | network |
| It's blocked, and the charge is dated before the card was added | `implausible_time` | network |
| No issuer has added the card | `unknown_card` | network |

The payer is decided once. So the network still pays for an unknown card's charge if the card is added
later, and the charge is sent again.

## Known limits
- **A wrong clock on the server dates a block wrongly for good,** which can give charges the wrong payer.
  **One that's far ahead erases visits,** since each station's next report deletes those that seem expired.
- **A charge's date is the station's word.** If its clock is slow, the issuer can pay for a charge that
  really began after the block.
- **A card's replacement that's refused blocks nothing.** If it gets 507 or 429, block the card instead.
- **On a full disk, a few blocks of cards that thousands of stations hold can use up the reserve.** Syncs
  and blocks then get 507 until there's room again.
- **A flood of requests can use up the last of the memory.** Any of them can then be refused, even a block
  or a sync. A report that's stopped leaves its expired visits for the next one to delete.
- **`/healthz` shows only that the server is running,** and not that it can save.
- **Restoring a backup loses everything since,** including blocks, withdrawals, retirements and charges.
  So unless its block is resent in time, a withdrawn card can be sent to stations again, and a resent
  charge can get another payer. The service doesn't keep stations out meanwhile: the operator does.

## What's proved, and what's only tested
`stet prove --thorough` checks the proofs, and `stet test --thorough --scripts` runs the tests.

**SPEC.md's three rules are proved,** through lost replies, interrupted batches, wipes, restores, new
limits, and requests that arrive late or twice. What that assumes is under "Where the proofs stop".
1. **A station's list never exceeds its `capacity`,** even partway through a batch. It may be over a
   `pending_capacity`.
2. **Removals of blocked cards go before additions.** If the station might hold blocked cards, a batch
   begins by removing one, and adds nothing until it has removed them all. It adds no card that's
   blocked when it's sent.
3. **A card is `withdrawn` exactly when it's blocked and no station might hold it.** The service counts
   every card that a station really has, until the station confirms its removal, sends its wipe code
   or is retired. No card becomes withdrawn while any station is marked. No route undoes a withdrawal,
   though restoring a backup can.

**These are proved too:**
- **Syncs.** A batch keeps to the batch limit. A station's true version is refused only while it's marked
  or retired. One that's told of no changes holds just its top-ranked cards, unless there was no room to
  plan or save its whole sync.
- **Limits.** Valid numbers are saved as sent for any station in service, and change nothing else. A lower
  capacity that the list might not fit is pending until a sync finds that it does.
- **Retirement.** No route undoes it, and it withdraws at once just the blocked cards that waited only for
  that station. The station's syncs and visits are then refused. It's replaced at most once, by a new
  station that gets each of its visits.
- **Restores.** `POST /restored` marks every station in service. A marked station's syncs change nothing
  until it sends its code with version 0, and only that or its retirement ends the mark.
- **Visits.** A report leaves its station at most 20,000, and makes room by dropping only that station's
  oldest. Deleting expired visits takes none that's under 90 days old, or another station's.
- **Cards.** Only its issuer changes a card, and is allowed to block it whatever idempotency keys it has
  used. No route undoes a block or moves its time, and one is backdated just on the conditions above.
- **Charges.** Each is saved once, as it was sent, with the payer under "Who pays". No route changes it.
- **Privacy.** Replies under `/cards` tell an issuer nothing about charges. About another's card, they tell
  only that its id is taken, and what follows from cards competing for places.

**Where the proofs stop:**
- They trust the store, sign-in and the server's JSON, and that stations follow their steps above. They
  don't rule out a refusal for lack of memory or disk, or anything under "Known limits".
- The rules on a station's real list are proved of a model of a station and the service, starting from a
  new station. The model was matched by hand to what's proved of the routes.
- They assume the steps and assumptions under "After a restore from a backup".
- They cover the functions behind the routes. That each route hands its function the real caller and
  inputs, and sends back the answer, is only tested, except for `/sync`'s request and reply.
- An issuer can tell that others' cards pushed its own off a list, though not which. Timing isn't covered,
  so `received_at` can hint at how many other charges there were, as can a station's ids for them.

**These are checked as the server runs.** On every change, it checks that only the operator changes
accounts, marks or retires a station, or sets its limits. On every call, it checks that each charge that
it found for an issuer's list is that issuer's own.

**Everything else is only tested.** That includes:
- The ranking, which visits count, that each report deletes all that have expired, and that a list ends
  up with the best cards once its connection is good.
- Which role may call each route, the limits on ids and sizes, and how a block's body is read.
- What the operator sees of stations, and that paged lists are complete, in order, and unaffected by other
  issuers' charges.
- That retries, races, crashes and disk faults lose or double nothing, and leave no replacement half done.
- That after a restore each wipe code is new, the version after a wipe is beyond every lost one, and no
  station holds a card that was withdrawn in the backup. The proofs assume those three.
- That backdating doesn't end early, and that a block that's resent in time keeps its card off the lists,
  and its issuer from paying for resent charges dated at or after it.
- That cards are still blocked and withdrawn, and stations retired, when memory is full, as long as the
  reserve lasts. The same code handles a full disk, but no test reaches its reserve.
- The largest sizes. With 2,000 cards and 20,000 visits at one station, a sync took 20 to 50 ms.

NOTES.md lists the rules that must always hold, and the smaller ones that this page leaves out.
