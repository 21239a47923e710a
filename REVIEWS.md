# Reviews

## 2027-01-08, at a50cf09

### What was tried
- The ticket's six cases and the README's example. Huge and signed numbers, capitals, tabs, CR LF, bad UTF-8, and the program piped into itself.
- On all 306 mountains, through the built program: 183,600 boards near the surface, against a separate model of what's underground; 9,792 drops, whose reports were compared with `ticks` and `hint`; and following the hints to a win from random layouts.
- 30,000 random layouts at multiples of 15 degrees. The program from before steps of 5 prints the same bytes.
- By a caller that isn't committed: every single board near the orange's way, every nearby replacement for one hinted board, and 14 million random layouts. It looked for panics, odd bounces and stops, and in the random ones for energy from nowhere and an orange underground.

### One bug
**An orange that meets the very top of a corner of the ground can bounce off nothing.** Only six layouts showed it. Enter each input below a command to a line, and then `drop` and `ticks`. Speeds are in the units of `ticks`, where 500 is 1 m/s. All four drops lose, but I don't know that any should win.

1. `wild 195`, `board 6 16 -35`, `board 13 12 45`
   - Right: at tick 56 the frozen orange is sliding up to the crest at column 11, row 15, at (-1210, 1460), with 6 mm to go. No board is there, so it should fly on over the crest to the left.
   - Seen: at tick 57 it's going back down the way that it came, at (851, -851).
2. `wild 286`, `board 7 18 75`, `board 9 13 25`
   - Right: at tick 76 it's rising at (-1160, 1989), and about to graze the top of a slope at column 10, row 16. It should go on up and to the left, over level ground.
   - Seen: at tick 77 it has turned round and stopped rising, at (960, -55).
3. `wild 207`, `board 7 17 -20`, `board 4 20 -50`, `board 25 12 85`
   - Right: at tick 129 the warm orange is rolling downhill at 5.7 m/s, at (-2644, -1052). At column 21, row 12, the ground just falls away more steeply. It should keep its speed, since a warm orange rolls (rule 4 in NOTES.md).
   - Seen: at tick 130 it has lost nearly all of its roll, and hops up, at (-374, 810).
4. `wild 113`, `board 8 15 65`, `board 13 12 65`
   - Right: after tick 57 the frozen orange hits the right face of the peak at column 11, row 14, at (-3810, -473). It should get back at least 70% of its speed into that face, and so bounce upward, at about (2280, 1760).
   - Seen: at tick 58 it's going downward, at (2137, -1278), which is 37%.

### For the owner to decide
README.md and NOTES.md tell of both of these, so they aren't counted as bugs.

- **Some boards at the new angles are refused.** The ticket asks for every multiple of 5 on the wild mountains, but `wild 117`, `board 5 17 -25` gets "That board would win alone, and this mountain takes more than one." It gets the same as a second board, so it also shuts out 575 two-board wins in which the orange hits the other board. This is the open question in NOTES.md.
- **A creeping orange runs out of time on its way to the child.** After `wild 265`, `board 5 18 -10`, `board 49 3 30` and `drop`, it slides at a steady 14 cm/s for over 110 seconds, and loses 2.4 m short of the reach. I saw time run out on no other mountain.

## 2027-01-08, again, at aef1a23

### What was tried
- 12,240 drops on all 306 mountains, through the built program. Each tick, condition and bruise was compared with a separate model in floating point, and the picture and the report with `ticks`.
- 12 long games, of 37,242 commands in all, that win every mountain in a random order. A model checked the boards, last drop and best drop that each mountain keeps, `next`, `mountains`, and where each win points.
- A terminal, a pipe that's fed half a line at a time, input that's closed or a folder, a full disk, a byte order mark, the extremes of 64 bits, and a line of 1 GB.
- tools/find_wild, which still prints all 300 lines of src/wild.txt.
- By a caller that isn't committed: all 24.6 million pairs of boards at multiples of 15 degrees that the orange meets in turn, and over 20 million random layouts near its way, many with nearly parallel boards. It looked for hits far from a surface or on its wrong side, wedges where there's no crack, and stops in midair or on a slope.
- Two million random layouts in a copy that waits 30 seconds before it calls an orange stopped. Waiting turned no loss into a win.

### No new bug, but the known one reaches further
**An orange can bounce off nothing at multiples of 15 degrees too, and on one of the six.** The last review left that open. Five of the pairs show it, and these two are the plainest. Enter them as above. All five drops lose, and I don't know that any should win.

1. `mountain 4`, `board 7 15 45`, `board 15 12 75`
   - Right: at tick 137 the frozen orange is sliding downhill at (1304, -516), 3 mm from the corner at column 14, row 12. The ground just falls away a little more steeply there, and board 2 is over a meter off. It should go on down to the right.
   - Seen: at tick 138 it's going back uphill, at (-922, 461).
2. `wild 108`, `board 5 19 -15`, `board 33 7 -75`
   - Right: at tick 208 it's sliding downhill at (-977, -483), to the corner at column 23, row 8, where the ground gets steeper. No board is near, so it should go on down to the left.
   - Seen: at tick 209 it's going up and to the right, at (549, 549).

The others are `wild 207`, `board 19 14 30`, `board 17 12 -15` at tick 246; `wild 198`, `board 5 19 -30`, `board 27 15 45` at tick 113; and `wild 282`, `board 13 14 75`, `board 11 12 -60` at tick 179.

### For the owner to decide
- **May a fix for that bug change these old falls?** The program from before steps of 5 prints the same bytes for all five. So putting them right breaks the ticket's "Every layout that I can set today gives the same fall as before", which is rule 12 in NOTES.md.
- **A wedged orange can stay in a crack that opens downhill.** After `mountain 4`, `board 42 8 -5`, `board 38 8 5` and `drop`, a warm orange lies still on a 5 degree slope, with nothing in its way downhill. About 20 of the random layouts did that. NOTES.md says only that it may roll on, so this isn't counted as a bug.

## Since those reviews
The bounce off nothing is fixed, and the owner has settled every question above. NOTES.md has the rules.
