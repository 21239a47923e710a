# Notes

## Rules that must always hold
1. My orange never skips through a board or the ground, at any angle, however fast it goes.
2. The same boards always give me the same fall, in whatever order I set them.
3. All 306 mountains can be won with the boards that I'm given, and none can be won with no boards.
4. The orange bounces high when frozen, sticks when wet and rolls when warm.
5. It keeps a condition for a while after it leaves the zone that caused it, and then loses it.
6. Every drop ends, after two minutes at most, even if the orange is still creeping toward the child. I win exactly when the orange's path touches the child's reach and the orange isn't squashed, however fast it goes.
7. The speeds that I'm shown agree with the positions, and no bounce gives the orange energy.
8. A drop is of the boards that I've set now, and each of them is in a legal place.
9. Every bruise comes from a hit or a dead stop, by the same table of speeds, and the report's lines account for all of them.
10. No single board wins a wild mountain that allows more, in any legal place, at any angle, even with bruises. A board that would is refused, whatever other boards are set.
11. A wild number is always the same mountain, in any run and whatever I did before, so a friend can replay my win.
12. Every old layout, in steps of 15 degrees or of 5, can still be set, and gives the same fall as it did, to the last digit. The one exception is a fall with a false bounce, which is one that breaks rule 13, and that fall only changes from that tick on.
13. The ground bounces my orange only where the orange really meets it, and only from the open-air side. At a corner, even at its very top, it bounces only as one of the two stretches that meet there would, by the usual rules for bounces and bruises. An orange that clears the corner flies on.

## Other rules
- A column is one meter wide and a row is two meters tall. Rows count upward from 0.
- The orange is a point, so it can roll through any gap under a board. It slips off the ledge at 2 m/s, already frozen.
- A zone is a range of columns, and includes the air above it.
- The orange has one condition at a time, and a new zone takes over only when the old condition has worn off.
- Boards and the ground give the same bounce. Only the orange's condition changes it.
- An orange that meets the ground at a corner, to the nearest unit of `ticks`, fits each of the two stretches that it's going into from the open air. If both fit, it may bounce off either, but always the same one for the same boards.
- A board can be hit from either side, or head on at a tip.
- A wet orange sticks to slopes of up to 45 degrees, and slides down one of 55 or more. One of 50 barely slows it.
- In a hit, only the speed at right angles to the surface bruises. A hit at twice the bruising speed leaves two bruises, and so on.
- The fourth bruise squashes the orange.
- An orange that hits something eight times in one tick is wedged, and stops dead. That takes a corner between two surfaces. It may then slide or roll on from rest, or stay in its crack, even one that opens downhill.
- The whole speed that a wedged orange has after the eighth hit bruises it as one hit of that speed would. These bruises show as `X`, and can squash it. If the eighth hit has already ended the drop, the stop adds no bruise and no line.
- A stop from 1 m/s or more gets a line in the report, after that tick's hits, with its speed rounded down and any bruises. A slower one gets none.
- The orange turns back just short of what it hits. That's under a millimeter, unless it's skimming another surface or a corner of the ground, when it can be a few centimeters.
- The child's reach is two meters to either side and at most three meters up, the very edge included. The drop ends with the first straight move that touches it, at the next bounce or the end of that tick. That's the landing place, even if it's just past the reach. That bounce's bruises count, and a fourth still squashes the orange. Nothing later counts.
- A drop is lost if the orange leaves either side of the picture, stays in one spot for three seconds in one condition or for ten in any, or is still going after two minutes. One spot is 5 cm each way.
- A board is six meters long, and its angle is a multiple of 5 degrees. One that's typed as -90 is listed as 90. Its ends lie at its true angle, to the nearest unit of `ticks`, and that decides its bounces and where it can go. Boards may cross each other, be partly buried or stick out of the picture. One can't be wholly buried, even with its tip at the surface, or go through the picnic.
- On wild 101 to 300, `board` and `move` refuse a board that would win alone, with "That board would win alone, and this mountain takes more than one." They do so whatever other boards are set, since those could be removed or be out of the orange's way. The other reasons for a refusal come first.
- A board is drawn as it would be at the nearest multiple of 15 degrees, so 85 and -85 both look upright.
- A board may go through the child, who reaches through boards.
- Removing a board renumbers the ones after it.
- The mountains are a fixed set: six that were made by hand, and 300 wild ones. Wild 1 to 100 allow one board, 101 to 200 two, and 201 to 300 three. A wild one has no name or story.
- A wild mountain's hints lead to a layout that uses all the boards allowed, wins with no bruise, and loses without any one of them. In that win, the orange touches a board or the ground frozen, wet and warm.
- A wild mountain has the usual picnic ledge at its highest point, in snow, and all three zones, never narrower than seven columns. The child shows whole, on ground that's level across the reach, and no ground is lower.
- The wild mountains have cliffs, hollows, ridges and long slopes, and no two have the same outline. Each hundred has at least four orders of zones. On at least 30, the child stands left of column 55.
- `next` goes from mountain 6 to wild 1, and on by number to wild 300, which is the last.
- A wild win points to the first unwon wild mountain after it, going round from 300 to 1, or says that they're all won. A win on one of the six points to the first of the six that's unwon, or says that they're all won and points to wild 1.
- `mountains` lists the six, and then each wild mountain that I've visited, by number.
- `wild` with a whole number out of range, however large, gets the range. Any other wrong form gets an example.
- `ground` lists the ground's corners from left to right, each with the zone that runs on from it (the last repeats the one before), and then the child's column. It changes nothing.
- `hint` says "Try: drop" if my boards would win as they are, even with bruises. Asking doesn't count as a drop.
- Any mountain can be played at any time. Each keeps its boards and best drop until the program ends, and nothing is saved.
- The picture shows the orange in its own cell, or one row up if that cell is the top one of the ground. On the face of a cliff, it's drawn over the ground.
- The last drop's trail stays in the picture while boards are changed.
- A line that can't be obeyed gets a reason on standard output, and changes nothing. `quit` or the end of the input exits with 0.
