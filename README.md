# Offline charging card lists

An HTTP service that chooses which charging cards each station accepts while it's offline, and gets
blocked cards out of those small lists first.

## Running it

    stet build
    export OPERATOR_TOKEN=$(od -An -N24 -tx1 /dev/urandom | tr -d ' \n')
    tmp/main &

It listens on `HOST:PORT` (127.0.0.1:8080), and keeps its data in the folder `DATA` (data/). In
production, put it behind a TLS proxy, and set `HOSTS` to its names.

    call() { curl -s "127.0.0.1:8080$2" -H "authorization: Bearer $1" ${3:+--json "$3"}; echo; }
    token() { sed 's/.*"token":"\([^"]*\)".*/\1/'; }
    now() { date -u +%FT%TZ; }

    issuer=$(call $OPERATOR_TOKEN /issuers '{"id":"laadpas"}' | token)
    station=$(call $OPERATOR_TOKEN /stations '{"id":"delft","capacity":300}' | token)
    call $issuer /cards '{"id":"04A1"}'
    call $station /visits '{"visits":[{"card":"04A1","at":"'$(now)'"}]}'
    call $station /sync '{"version":0}'   # version 1: [{"add":"04A1"}]
    call $issuer /cards/04A1/replace '{"id":"04B2"}'
    call $station /sync '{"version":1}'   # version 2: [{"remove":"04A1"},{"add":"04B2"}]
    call $issuer /cards/04A1              # blocked
    call $station /sync '{"version":2}'   # no changes
    call $issuer /cards/04A1              # withdrawn

## The API
Each call has a bearer token. Bodies are JSON, and times are RFC 3339. An error is
`{"error": code, "message": …}`. A list takes `?limit=` (up to 500) and `?from=`, which is the `next`
of the page before.

| Caller | Route | Body | What it does |
|-|-|-|-|
| operator | `POST /issuers` | `id` | Adds an issuer, and shows its token once |
| operator | `POST /stations` | `id`, `capacity`, `batch_limit` (20 if left out) | The same for a station. Both numbers are 1 to 2,000 |
| operator | `POST /accounts/:id/token` | | Replaces an issuer's or a station's token |
| operator | `GET /stations/:id` | | Shows its confirmed cards, those in doubt, and any unconfirmed batch |
| issuer | `POST /cards` | `id` | Adds a card |
| issuer | `POST /cards/:id/block` | | Blocks it for good |
| issuer | `POST /cards/:id/replace` | the new `id` | Blocks it, and adds a card that inherits its visits |
| issuer, operator | `GET /cards/:id` | | Shows whether it's `active`, `blocked` or `withdrawn` everywhere |
| issuer, operator | `GET /cards/:id/stations` | | Lists the stations that might hold it |
| issuer, operator | `GET /charges` | | Lists charges in order of arrival, from `?since=` if that's given |
| station | `POST /visits` | `visits`: up to 500 of `card`, `at` | Says how many were `recorded`, `repeated` and `ignored` |
| station | `POST /sync` | `version` | Confirms that version, and returns the next batch |
| station | `POST /charges` | `id`, `card`, `started_at`, `cents` | Saves an offline charge with its `payer` and `reason` |

### Which cards are listed
A visit scores the time that's left of 90 days, so one today is worth three of 60 days ago. A station
gets the unblocked cards with the highest totals there.

### What a station has to do
1. Send `/sync` the version of the last batch that it applied in full. That starts at 0.
2. Apply the reply's `changes` in order. Adding a card that it has, or removing one that it lacks,
   does nothing. Use only the reply to the latest request.
3. After the last change, store the reply's `version`, and sync again until there are no changes.
4. If it's interrupted, keep the old version and sync again. The next batch is safe however far the
   last one got, and takes account of any card that's been blocked since.
5. If it loses its list or its version, or gets 409 `unknown_version`, wipe the list and go back to 0.

### Who pays
| When the charge arrives | `reason` | `payer` |
|-|-|-|
| The card isn't blocked | `card_not_blocked` | issuer |
| It's blocked, and the charge began before that | `before_block` | issuer |
| It's blocked, and the charge began then or later | `after_block` | network |
| It's blocked, and the charge is dated before the card was added | `implausible_time` | network |
| No issuer has added the card | `unknown_card` | network |

## What's proved, checked and tested
The proofs trust the store, and that stations follow the steps above.

**Proved**
- Over a station's whole life, its list fits after every single change, and never has a card that the
  service doesn't count it as possibly holding. That holds through lost replies, interrupted batches,
  wipes, and old requests that arrive late or twice. Its own version is never refused.
- A batch keeps to the station's limit and never adds a blocked card. It adds nothing until it has
  removed every blocked card that the station might hold.
- Planning a batch never stops counting a card as possibly held. A confirmation does so only if it's
  of the latest batch, and that batch removes the card.
- `/sync` confirms the version that was sent, saves the list that it planned, and replies with that
  batch's version and changes. It refuses only an unknown version, and no other route confirms one.
- A card's status is `withdrawn` exactly when it's blocked and no station might hold it.
- No route drops or resets a list, changes another station's, or stops counting a card in any other
  way. So a withdrawn card stays withdrawn.
- If a card is blocked when its charge arrives, the issuer pays just when the charge is dated from
  when it added the card until it blocked it. If the card isn't blocked yet, the issuer pays whatever
  the date, and a later block doesn't change that.
- Every charge that any route saves has that payer, its card's issuer, and the station that sent it.
  `POST /charges` saves the card, time and amount that were sent, once, and shows what it saved.
- No route undoes a block, backdates it or moves its time, or changes or removes a saved charge.
- No route changes another issuer's card, or removes a card or an account. An issuer's request to
  block its own card blocks it.
- No reply or refusal about cards depends on another issuer's card, or on any charge, except that an
  id is taken.
- An issuer's list shows charges as they were saved. Its `next` only names the last one shown, and is
  there only if more were found. That each one found is its own is checked on every call.

**Checked on every change:** only the operator changes accounts, and so only it creates a list.

**Only tested**
- The ranking, and that a list ends up with the best cards once its connection is good.
- Who may see what, and that retries, races, crashes and disk faults lose or double nothing.
- The largest sizes. With 2,000 cards and 20,000 visits at one station, a sync took about 20 ms.

NOTES.md has the open questions and the smaller rules.
