# Notes

## Open questions about the spec
- **What is an absent owner's estimated finish?** If it were "never", taking part of their route
  could not bring the pair's finish earlier, and nobody could cover a route of more than one
  cartful. So a collector whose process isn't running is estimated to come back in 24 hours. There
  is no grace period: one who starts late, or is restarting, counts as absent meanwhile.
- **Whose is a lane that was begun by someone who then went home?** It stays theirs, since a begun
  lane is never taken. The record shows its households as unserved.
- **May a stretch come from the middle of a route?** No: it always runs to the far end of what the
  owner has left, so both keep a connected walk. So a last lane that fits nobody's cart keeps
  helpers from the lanes before it.

## Rules that must always hold
1. Every unserved household belongs to exactly one collector's route, at all times.
2. A lane that I have begun is never taken from me.
3. I am never given a stretch that doesn't fit in my cart.
4. A split happens only if it brings the pair's estimated finish earlier.
5. A split takes one connected stretch from the far end, and the owner keeps the rest.
6. Every household served is credited once, to whoever served it, and the credit is never lost.
