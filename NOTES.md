# Notes

## Open questions about the spec
- **What happens to the haul that uses up an allowance?** The spec doesn't say. Here allowances are checked each morning, so the last day's catch can go over. It's counted and paid in full, and the ground is closed from the next morning. So there's no reward for an all-out last week.
- **Is the scarce species on every ground?** It "can keep the whole fleet in port", so here it is.
- **Is a projected range a promise?** One trip's range is. The season's ranges are likely outcomes, since a range that covered every possible season would be too wide to plan by.

## Rules that must always hold
1. Every fish caught counts against its species' allowance, wanted or not, and nothing else does.
2. No boat fishes a ground where a species has no allowance left, and no boat is kept from a ground that's open.
3. Projections use only what the fleet has learned. They never peek at the real sea.
4. A haul only narrows my estimates, and never rules out the truth.
5. The score is what the poorest boat earned, and I win only if every crew made a living.
6. A week that has been played can't be changed or taken back.
