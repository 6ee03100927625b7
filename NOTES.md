# Notes

## Open questions for the owner
- **When does a blocked card's cost pass to the network?** The spec doesn't say. Here it passes at
  the moment that the service saves the block, with no grace period, since from then on only the
  network can get the card off the lists. Do the contracts with issuers agree?
- **May a station's clock decide who pays?** Nothing else says when an offline charge began, so it
  does. A clock that runs slow can move a charge from after a block to before it.
- **What about a station that never comes back?** The spec asks for every station's confirmation, so
  its cards stay blocked and never count as withdrawn. There's no way to write a station off.
- **Should a replaced card work until the new one arrives in the post?** Here it's blocked at once.

## Rules that must always hold
1. A station's list never exceeds its capacity, even partway through an update.
2. Removals of blocked cards always go before additions, and a blocked card is never added.
3. A card counts as withdrawn everywhere only when every station that might hold it has confirmed.
4. A station never gets more changes in a batch than it can take.
5. An issuer never pays for a charge that began after it had blocked the card.
6. A charge is counted once, and who pays for it never changes.
7. Nobody sees or changes another issuer's cards and charges, or speaks for another station.
