# An Orange Down the Mountain

This is a bouncing puzzle for the terminal. An orange slips from a picnic at the summit, and a child waits at the bottom. Left alone, the orange never gets there. You set a few angled boards to steer it, drop it, and see where it went. There are six mountains that were made by hand, and then 300 wild ones.

## How to play
Build the game and start it:

    stet build
    tmp/main

The game shows a mountain from the side, with the picnic basket `\_/` and the orange `@` at the top left. The child `\O/` stands at the bottom.

### Columns, rows and angles
**Columns** are numbered along the bottom of the picture, from 0 on the left to 71 on the right. **Rows** are numbered up its side, from 0 at the bottom to 21 at the top. A column is one meter wide, and a row is two meters tall.

A board is six meters long. To set one, you give the column and row of its middle, and its **angle** in degrees, which is a multiple of 5 from -90 to 90. A board at 0 is level, one at 45 rises to the right, one at -45 falls to the right, and one at 90 is upright. The picture shows a board at the nearest multiple of 15, with its number in the middle, but the orange meets it at its true angle.

### Commands
Type one command on each line.

| Command | What it does |
|-|-|
| `board COLUMN ROW ANGLE` | Sets a board. A mountain allows one, two or three. |
| `move NUMBER COLUMN ROW ANGLE` | Moves the board that has that number. |
| `remove NUMBER`, `clear` | Takes away one board, or all of them. |
| `drop` | Lets the orange go. You can drop it as often as you like. |
| `hint` | Suggests a step toward a win. |
| `look` | Shows the mountain again. |
| `ground` | Lists the ground's corners, each with the zone that runs on from it, and then the child's column. This helps you to judge slopes. |
| `ticks` | Lists the last drop's position and speed at every tick, which is a twentieth of a second. |
| `mountains` | Lists the mountains and your best drops. |
| `mountain NUMBER`, `wild NUMBER`, `next` | Goes to another mountain. |
| `help`, `quit` | Shows the commands, or ends the game. Nothing is saved. |

### Winning
You win when the orange comes within the child's reach, even in passing. The reach is 2 m to either side of the child's feet and at most 3 m above them, the edge included. The orange can take three bruises on the way, but a fourth squashes it. You also lose if it stops, leaves either side of the picture, or is still going after two minutes.

The mountain has three kinds of zone. Each puts the orange in a condition that changes its bounce, and that lingers after it has left the zone.

| Zone | The orange is | And it | Bruises at | Stays so after leaving for |
|-|-|-|-|-|
| `#` snow | `*` frozen | bounces high | 15 m/s | 1.5 s |
| `^` forest | `~` wet | sticks | 12 m/s | 2 s |
| `:` desert | `o` warm | rolls | 8 m/s | 1 s |

When the orange hits a board or the ground, only the speed that goes straight into the surface can bruise it, so a glancing hit is a gentle one. But an orange that's **wedged** in a crack loses its whole speed at once, and all of that counts.

### An example
This command wins the fifth mountain with three boards. The game prints a picture after each line, so `tail` is there to keep only the answer to `drop`.

    printf 'mountain 5\nboard 8 15 -60\nboard 24 11 15\nboard 41 11 -30\ndrop\n' | tmp/main | tail -n 36

It prints the orange's trail, and then a report of what happened on the way:

    21 |\_/ **
    20 |#### *
    19 |#### **
    18 |####  *
    17 |####  **
    16 |###### \**
    15 |########1#****                  ooo
    14 |#########\##^^****           ooo   ooo
    13 |############^^^^^^****     **        ooo
    12 |############^^^^^^^^::*** **           \o
    11 |############^^^^^^^^:___2"""      :     \3\o
    10 |############^^^^^^^^:::::::::   ::::       \~~~
     9 |############^^^^^^^^::::::::::::::::^^^       ~~~
     8 |############^^^^^^^^::::::::::::::::^^^^^^^^^^  ~~~
     7 |############^^^^^^^^::::::::::::::::^^^^^^^^^^^^^^^~
     6 |############^^^^^^^^::::::::::::::::^^^^^^^^^^^^^^^^~~
     5 |############^^^^^^^^::::::::::::::::^^^^^^^^^^^^^^^^^^~~
     4 |############^^^^^^^^::::::::::::::::^^^^^^^^^^^^^^^^^^^:~
     3 |############^^^^^^^^::::::::::::::::^^^^^^^^^^^^^^^^^^^::~~
     2 |############^^^^^^^^::::::::::::::::^^^^^^^^^^^^^^^^^^^::::~~o     \O/
     1 |############^^^^^^^^::::::::::::::::^^^^^^^^^^^^^^^^^^^:::::::oooo@/ \
     0 |############^^^^^^^^::::::::::::::::^^^^^^^^^^^^^^^^^^^:::::::::::::::::
        +----+----+----+----+----+----+----+----+----+----+----+----+----+----+-
        0    5    10   15   20   25   30   35   40   45   50   55   60   65   70
        [snow       [forest [desert         [forest            [desert
    This drop: * frozen  ~ wet  o warm  X bruise  @ orange
      0.00 s  column 4, row 21   slips from the picnic, frozen
      1.35 s  column 7, row 16   hits board 1 at 5 m/s
      2.85 s  column 25, row 11  hits board 2 at 12 m/s
      3.35 s  column 29, row 14  is now warm
      5.20 s  column 40, row 11  hits board 3 at 6 m/s
      5.50 s  column 44, row 10  is now wet
      8.60 s  column 61, row 1   is now warm
    Bruises: 0. Condition: warm. Landing place: column 66, row 1, in the desert.
    The child catches a perfect orange. You win!
    Type mountain 1 to go on.

### Wild mountains
`wild NUMBER` goes to one of the 300 wild mountains, and `next` leads to the first of them from mountain 6. Numbers 1 to 100 allow one board, 101 to 200 allow two, and 201 to 300 allow three. From 101 up it takes more than one board to win, so the game refuses the few boards that would win alone.

To share a win, tell a friend the mountain's number and your boards.

## What's proved
The compiler proves these rules for any boards, and for any command once it has been read. Here a *hit* is where the orange turns or sticks, just short of a board or the ground. The hit's speed is the part that goes straight into the surface, or head on into a board's tip.

### The orange's path
- **It never skips through anything.** Its path never touches or crosses a board or the ground, at any speed or angle. The positions that are recorded for each tick lie along that path, in order.
- **The ground only bounces an orange that runs into it from the open air,** even at a corner. The move would have met the stretch that's hit, either as it set out or from where it turned. The bounce is never worked out from below or end on.
- **The same boards give the same fall,** in whatever order they're set. A fall uses no clock and no randomness.
- **Only gravity, hits and wedges change its speed.**
- **Speeds agree with positions.** A tick with no hit moves the orange by exactly the speed that's recorded. In a tick with hits, no move goes against its speed, or farther than a whole tick would take it.

### Bounces and bruises
- **A frozen orange bounces high.** It gets back at least 70% of a hit's speed, if that's 4 m/s or more.
- **A wet orange sticks,** unless the hit is a glancing one. It never bounces, but for 2.5 cm/s of rounding.
- **A warm orange rolls.** It gets back at most a quarter of a hit's speed, and its roll slows by at most a twentieth of that speed. The same rounding is allowed.
- **No hit speeds the orange up** by more than 0.1% and 0.1 m/s.
- **Conditions follow the zones** in every tick, and linger for just the times in the table.
- **Eight hits in one tick wedge the orange.** One surface alone can't do that, except for a board at its very tip.
- **Every hit and every wedge bruises by the table.** A wedge is only left out if its eighth hit had already ended the drop.
- **Nothing else bruises,** and the bruises of the report's events add up to the total.

### Endings
- **You win exactly when the path touches the child's reach and the orange has at most three bruises.** The first straight move that touches the reach is the last, and at most one hit follows it.
- **Every drop ends** within two minutes.
- **The orange only counts as stopped** after three seconds in one spot and one condition, or ten seconds in one spot.

### The game
- **All 306 mountains can be won** with the boards allowed, and all are lost with no boards.
- **No single board wins wild 101 to 300.** This rule is checked on every `board` and `move` there, by tracing that board's fall alone.
- **A number always opens the same mountain,** whatever you did before. `mountain` accepts just 1 to 6, and `wild` just 1 to 300.
- **A board is set exactly when you have one to spare and it passes the checks for a legal place.** It's centered where you set it, and two boards that lie in the same place are the same board.
- **A drop is of the mountain that you're on, with the boards that are set now.** Only a win counts toward your best drop.
- **`hint` says "Try: drop" exactly when your boards would win.**
- **A refused command changes nothing,** and nor does `hint` or `ground`. No command changes the boards or drops of a mountain other than the one that you type it on.

### What the proofs assume
The proofs are about calls that don't panic. A few things are checked as the game runs instead, and it would panic if one were wrong. Those are that numbers don't overflow, that indexes are in range, that a surface that's hit is at least a meter long, and that no move touches the ground only from below.

## What's only tested

### Falls
- The surface that's hit is the first one in the orange's way, and the orange turns close to it. The proofs of bounces and bruises are about whichever surface the program says was hit.
- At a corner, the orange bounces off the stretch that it meets first. It only bounces off the other if it meets the corner itself, and is going into both.
- In a tick with hits, the orange goes as far as its speeds say.
- Each zone gives the condition in the table.
- A fourth bruise ends the drop at once.
- With generated layouts, the orange never stops in midair, or shows a speed while it lies still. It very rarely runs out of time, as it can by creeping down the snow on wild 265.
- It gains no energy to speak of. It never climbs more than 1 cm higher than its least energy so far allows, and that energy never rises by more than 10 cm of height before the last tick.
- A shared win replays in later versions. The tests pin the wild mountains, every mountain's falls with no boards and with the hinted ones, and a sample of other falls, to the last digit.

### Boards
- A board is six meters long, and its ends lie at its true angle, to the nearest unit of `ticks`. That's tried at all 36 angles.
- A board is refused if it goes through the picnic, and is refused as underground exactly if none of it shows. The second is tried for every board on the six, and on twelve wild mountains.
- No board at a multiple of 15 degrees is refused for winning alone. That's tried for every board within a millimeter of the orange's way, on all of wild 101 to 300.

### Mountains
- The orange starts at the picnic, and the child's feet are on the ground in the child's column.
- Every mountain can be won without a bruise, and the hints lead to a win from any layout.
- On each wild mountain, the hinted layout uses all the boards allowed, wins with no bruise, and loses without any one of them. In that win, the orange touches a board or the ground frozen, wet and warm.
- Each wild mountain has the picnic ledge at its top, in snow, and all three zones, each at least seven columns wide. The child shows whole, on the lowest ground, which is level across the reach.
- Each hundred allows the right number of boards, and has cliffs, hollows, ridges, long slopes and at least four orders of zones.
- No two wild mountains have the same outline, and the child is left of column 55 on at least 30.
- A mountain keeps its boards and drops as you leave it. `next`, `mountains` and the line after a win each give the right mountains.

### What's read and printed
- Commands are read as they're typed, and a refusal gives the right reason.
- `ticks` shows the recorded positions and speeds, and the report tells of the recorded events.
- The picture shows the fall to within a row, and each board at the nearest multiple of 15 degrees.
- The example on this page prints what's shown.

## For programmers
SPEC.md is the owner's brief, and NOTES.md has the rules that a change has to keep. src/game.stet answers commands, and src/fall.stet traces a fall. Each module's tests are beside it, and those in src/play/ play the whole game. Check a change with these two commands:

    stet prove --thorough
    stet test --thorough --scripts

The two programs in slow/ are run by hand, as their first lines say. single_falls.stet pins the fall of every single board on every mountain, and single_boards.stet tries to win every wild mountain with every single board.

The wild mountains are a fixed table, src/wild.txt, that's built into the program. A tool found them by sketching random mountains, and keeping the ones that were fair in steps of 15 degrees. Players share wins by number, so don't write the table again. To see the tool find one, run:

    stet build tools/find_wild/main.stet -o tmp/find_wild
    tmp/find_wild 137 137
