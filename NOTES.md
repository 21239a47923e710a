# Notes

## Rules that must always hold
- **No skipping.** My orange never skips through a board or the ground, at any angle, however fast it goes.
- **The same fall.** The same boards always give me the same fall, in whatever order I set them.
- **Shared wins.** A friend can replay my win to the last digit, in this version or any later one. A mountain's number always opens the same mountain, whatever was played before. Any layout that can be set stays allowed, and keeps its fall.
- **Fair mountains.** All 306 mountains can be won with the boards that I'm given, and none can be won with no boards.
- **Boards that would win alone.** No single board wins wild 101 to 300, in any legal place, at any angle, even with bruises. `board` and `move` refuse one that would, whatever other boards are set, with "That board would win alone, and this mountain takes more than one." Any other reason for a refusal comes first.
- **My boards.** A drop is of the boards that I've set now, and each of them is in a legal place.
- **Conditions.** The orange bounces high when frozen, sticks when wet and rolls when warm. It keeps a condition for a while after it leaves the zone that caused it, and then loses it.
- **True speeds.** The speeds that I'm shown agree with the positions, and no bounce gives the orange energy.
- **Corners.** The ground bounces my orange only where the orange really meets it, and only from the open-air side. An orange that clears a corner flies on. One that meets the corner itself, to the nearest unit of `ticks`, bounces and bruises as usual off a stretch that it's going into there from the open air. If that's true of both stretches it may be either, but always the same one for the same boards.
- **Bruises.** Every bruise comes from a hit or a wedge, by the same table of speeds, and the report's lines account for all of them.
- **Endings.** Every drop ends, after two minutes at most, even if the orange is still creeping toward the child. I win exactly when the orange's path touches the child's reach and the orange isn't squashed, however fast it goes.

## Other rules

### The fall
- The orange is a point, so it can roll through any gap under a board. It slips off the ledge at 2 m/s, already frozen.
- A zone is a range of columns, and includes the air above it.
- The orange has one condition at a time, and a new zone takes over only when the old condition has worn off.
- Boards and the ground give the same bounce. Only the orange's condition changes it.
- A board can be hit from either side, or head on at a tip.
- A wet orange sticks to slopes of up to 45 degrees, and slides down one of 55 or more. One of 50 barely slows it.
- A hit at twice the bruising speed leaves two bruises, and so on.
- The orange turns back just short of what it hits. That's under a millimeter, unless it's skimming another surface or a corner of the ground, when it can be a few centimeters.
- A wedged orange may slide or roll on from rest, or stay in its crack, even one that opens downhill. A wedge's bruises show as `X`, and can squash it. A wedge from 1 m/s or more gets a line in the report, after that tick's hits, with its speed rounded down and any bruises. A slower one gets none, and nor does one whose eighth hit has already ended the drop.
- A winning drop ends with the first straight move that touches the child's reach, at the next bounce or the end of that tick. That's the landing place, even if it's just past the reach. That bounce's bruises count, and a fourth still squashes the orange. Nothing later counts.
- The orange has stopped as soon as it has stayed in one spot for three seconds in one condition or for ten in any. One spot is 5 cm each way.

### Boards
- A board that's typed as -90 is listed as 90. Its true angle, and not the one that's drawn, decides where it can go.
- Boards may cross each other, be partly buried or stick out of the picture. One can't be wholly buried, even with its tip at the surface, or go through the picnic.
- A board may go through the child, who reaches through boards.
- Removing a board renumbers the ones after it.

### Mountains
- A wild mountain has no name or story.
- Any mountain can be played at any time. Each keeps its boards and best drop until the program ends.
- `next` goes through the wild mountains by number, and wild 300 is the last.
- A wild win points to the first unwon wild mountain after it, going round from 300 to 1, or says that they're all won. A win on one of the six points to the first of the six that's unwon, or says that they're all won and points to wild 1.
- `mountains` lists the six, and then each wild mountain that I've visited, by number.

### Commands and the picture
- `wild` with a whole number out of range, however large, gets the range. Any other wrong form gets an example.
- `ground` lists the corners from left to right, and the last one repeats the zone before it.
- `hint` counts a win with bruises as a win.
- The picture shows the orange in its own cell, or one row up if that cell is the top one of the ground. On the face of a cliff, it's drawn over the ground.
- The last drop's trail stays in the picture while boards are changed.
- A line that can't be obeyed gets a reason on standard output, and changes nothing. `quit` or the end of the input exits with 0.
