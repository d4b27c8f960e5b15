# Notes

## Open questions
SPEC.md is a brief, so these were decided without the owner.

- **What are the ward's rest rules?** Two, which the ward sets itself: a least rest between shifts, and optionally a most that anyone works in any seven days. There's no rule on runs of nights or days.
- **Which replies are simultaneous?** Those within 30 seconds of the first yes, unless the ward sets another time. Of those, the person who was earliest in the rotation wins, so a faster phone network doesn't decide.
- **What costs a place in the rotation?** Being sent an offer, whatever the answer. It's the offers that are shared out fairly, and not the shifts.
- **What does "widening the circle" widen?** Only how many people a round asks. The role and the rest rules are never relaxed.
- **Who may use the socket?** The daemon's own user and root, for every request. Whatever passes replies on is trusted to say who they came from.

## Rules that always hold
1. An opening goes to at most one person.
2. Nobody is given a shift that breaks their rest, even if they say yes to two offers at once.
3. An offer that failed to send never costs me my place in the rotation.
4. Nobody behind me in the rotation is asked instead of me, unless I can't be asked.
5. Only someone who said yes to an offer before it expired gets the shift.
6. Rounds never get smaller as the shift nears.
7. Nothing that the daemon has told anyone is forgotten after a crash or a power cut.
