# Notes

## Open questions
- Can the orange have two conditions at once? SPEC.md says that it "keeps each condition for a while". Here it has one at a time, and a new zone takes over only when the old condition has worn off. So a quick orange can cross a narrow forest and never get wet.
- What does "survives" mean? Here the orange can take three bruises, and the fourth squashes it.
- Are the mountains a fixed set? Here they are, and each is made by hand.

## Rules that must always hold
1. My orange never skips through a board or the ground, however fast it goes.
2. The same boards always give me the same fall, in whatever order I set them.
3. Every mountain can be won with the boards that I'm given, and none can be won with no boards.
4. The orange bounces high when frozen, sticks when wet and rolls when warm.
5. It keeps a condition for a while after it leaves the zone that caused it, and then loses it.
6. Every drop ends, and I win only if the orange reaches the child without being squashed.
