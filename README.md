# An Orange Down the Mountain

A bouncing puzzle for the terminal. An orange slips from a picnic at the summit, and a child waits at the bottom. Set a few angled boards so that it gets there unsquashed, on each of six mountains, and then on 300 wild ones.

    stet build
    tmp/main

Type `drop` to let the orange go, `board COLUMN ROW ANGLE` to set a board, `hint` if you're stuck and `help` for the rest. This wins the fifth mountain:

    printf 'mountain 5\nboard 8 15 -60\nboard 24 11 15\nboard 41 11 -30\ndrop\n' | tmp/main

    21 |\_/ **
    20 |#### *
    19 |#### **
    18 |####  *
    17 |####  **
    16 |###### \**
    15 |########1#****                  ooo
    14 |#########\##^^****           ooo   ooo
    13 |############^^^^^^****     **        ooo
    12 |############^^^^^^^^::*** **           \o
    11 |############^^^^^^^^:___2"""      :     \3\o
    10 |############^^^^^^^^:::::::::   ::::       \~~~
     9 |############^^^^^^^^::::::::::::::::^^^       ~~~
     8 |############^^^^^^^^::::::::::::::::^^^^^^^^^^  ~~~
     7 |############^^^^^^^^::::::::::::::::^^^^^^^^^^^^^^^~
     6 |############^^^^^^^^::::::::::::::::^^^^^^^^^^^^^^^^~~
     5 |############^^^^^^^^::::::::::::::::^^^^^^^^^^^^^^^^^^~~
     4 |############^^^^^^^^::::::::::::::::^^^^^^^^^^^^^^^^^^^:~
     3 |############^^^^^^^^::::::::::::::::^^^^^^^^^^^^^^^^^^^::~~
     2 |############^^^^^^^^::::::::::::::::^^^^^^^^^^^^^^^^^^^::::~~o     \O/
     1 |############^^^^^^^^::::::::::::::::^^^^^^^^^^^^^^^^^^^:::::::oooo@/ \
     0 |############^^^^^^^^::::::::::::::::^^^^^^^^^^^^^^^^^^^:::::::::::::::::
        +----+----+----+----+----+----+----+----+----+----+----+----+----+----+-
        0    5    10   15   20   25   30   35   40   45   50   55   60   65   70
        [snow       [forest [desert         [forest            [desert
    This drop: * frozen  ~ wet  o warm  X bruise  @ orange
      0.00 s  column 4, row 21   slips from the picnic, frozen
      1.35 s  column 7, row 16   hits board 1 at 5 m/s
      2.85 s  column 25, row 11  hits board 2 at 12 m/s
      3.35 s  column 29, row 14  is now warm
      5.20 s  column 40, row 11  hits board 3 at 6 m/s
      5.50 s  column 44, row 10  is now wet
      8.60 s  column 61, row 1   is now warm
    Bruises: 0. Condition: warm. Landing place: column 66, row 1, in the desert.
    The child catches a perfect orange. You win!

| Zone | The orange is | And it | Bruises at | Stays so after leaving for |
|-|-|-|-|-|
| `#` snow | frozen | bounces high | 15 m/s | 1.5 s |
| `^` forest | wet | sticks | 12 m/s | 2 s |
| `:` desert | warm | rolls | 8 m/s | 1 s |

An orange that's wedged in a crack stops dead, and its whole speed bruises it like a hit. The child catches one that comes in reach, even in passing.

A board's angle is a multiple of 5 from -90 to 90, where 0 is level and 45 rises to the right. The picture shows it at the nearest multiple of 15, but the orange meets it at its true angle.

Slopes are hard to judge from the picture, so `ground` lists the ground's corners, each with the zone that runs on from it, and the child's column.

## Wild mountains
`wild NUMBER` goes to one of 300 more mountains, and `next` leads to them from mountain 6. Numbers 1 to 100 allow one board, 101 to 200 allow two, and 201 to 300 allow three. From 101 up, no single board wins. A few boards would, all at angles between the multiples of 15, so `board` and `move` refuse those and say why.

They're a fixed table, src/wild.txt, that's built into the program. tools/find_wild found them, by sketching random mountains and keeping the ones that were fair in steps of 15 degrees. Players share wins by number, so don't write the table again. To see the tool find one:

    stet build tools/find_wild/main.stet -o tmp/find_wild
    tmp/find_wild 137 137

## What's proved
These hold for every fall, with any boards. A tick is a twentieth of a second. In a hit, the orange is stopped or turned just short of a board or the ground. The hit's speed is the part of the orange's that goes straight into the surface, or head on into a board's tip.

- **It never skips through anything.** The orange's path, from the picnic to its landing place, never touches or crosses a board or the ground, at any speed or angle. The positions recorded for each tick lie along that path, in order. A board is centered where you set it, but its length and angle are only tested.
- **The ground only bounces an orange that runs into it from the open air,** even at a corner. The move starts and stops on the open-air side of the stretch that's hit, and would have met that stretch, either as it set out or from where it stopped. The bounce is worked out from that side, and never from below or end on. That a move which touches the ground has such a stretch, or a board, to hit is checked on every move.
- **The same boards give the same fall,** in whatever order they're set. Two boards that lie in the same place are the same board. A fall is traced in whole numbers, with no clock and no randomness.
- **Speeds agree with positions.** Only gravity and hits change the speed. A tick with no hit moves the orange by exactly the speed recorded for it. In a tick with hits, no move goes against the orange's speed, or farther than a whole tick would take it, but just how far is only tested.
- **Every hit bruises by the table above,** according to its speed.
- **Eight hits in one tick wedge the orange, and it stops dead.** The whole speed that it had left bruises it by the same table, unless the eighth hit had already ended the drop. One surface alone can't wedge it, except for a board at its very tip.
- **Every bruise comes from a hit or a dead stop,** and the bruises of the events in the report add up to the total. How those events are printed is only tested.
- **Every hit bounces as its condition says,** at any angle. A frozen orange gets back at least 70% of the hit's speed, if that's 4 m/s or more. A wet one doesn't bounce, and stops dead unless the hit is a glancing one. A warm one gets back at most a quarter, and loses at most a twentieth of the hit's speed from its roll. For those two, rounding is allowed 2.5 cm/s. No hit adds more speed than 0.1% and 0.1 m/s.
- **Conditions follow the zones** in every tick, and linger for just the times in the table. Which zone gives which condition is only tested.
- **You win exactly when the path touches the child's reach and the orange has at most three bruises,** at any speed. The reach is 2 m to either side of the child's feet and at most 3 m above them, the edge included. The first straight move that touches it is the last, and at most one hit follows. Where the child's feet are is only tested.
- **Every drop ends,** within two minutes. It only counts as stopped after three seconds in one spot and one condition, or ten in one spot. That a fourth bruise ends the drop at once is only tested.

Bruises and bounces are proved for the board or stretch of ground that the program says was hit. That it's the first one in the orange's way, and that the orange stops close to it, is only tested.

And of the game:

- Each of the 306 mountains has a legal layout that wins with the boards allowed, and a drop with no boards loses. The compiler traces those falls.
- No drop with a single board wins wild 101 to 300. The rule is checked on every `board` and `move` there, by tracing that board's fall alone. It's refused for that only if it would win, and never on another mountain.
- `wild` accepts just the numbers 1 to 300, and each opens its own mountain from the table, whatever you did before. That the table stays the same from one version to the next is only tested.
- `hint` says "Try: drop" exactly when your boards would win. Neither it nor `ground` changes anything.
- `drop` traces the mountain that you're on, with the boards that are set on it now. Only a win counts toward your best drop.
- You never have more boards than the mountain allows, and each has passed the checks for a legal place. Which boards count as underground or through the picnic is only tested.
- A change to your boards that's refused changes nothing, and a command can only change the boards or drops of the mountain that you type it on. That a mountain keeps them as you leave it is only tested.

## What's only tested
- Whole falls are believable. With generated layouts, the orange never stops in midair or shows a speed while it lies still. It runs out of time only very rarely, as it can by creeping down the snow on wild 265. It never climbs more than 1 cm higher than the least energy that it has had allows, and its energy never rises by more than 10 cm of height before the last tick.
- Every mountain can be won without a bruise, and the hints lead to a win from any layout.
- A board is refused as underground exactly if none of it shows. That's tried for every board on the six, and on twelve of the wild mountains.
- A board's ends lie at its true angle, to the nearest unit, and it's drawn at the nearest multiple of 15. That's tried at all 36 angles.
- At a corner, the orange bounces off the stretch that it meets first. It only bounces off the other if it meets the corner itself, to the nearest unit, and is going into both. That's tried by throwing it at the mountains' corners.
- A layout gives the fall that it always has. The tests pin every mountain's falls with no boards and with the hinted ones, and a sample of others, to the last digit. slow/single_falls.stet pins the fall of every single board, and is run by hand.
- No board at a multiple of 15 degrees is refused for winning alone. The tests try every board that comes within a millimeter of the orange's way, on all of wild 101 to 300. slow/single_boards.stet tries every board anywhere, and is run by hand.
- On each wild mountain, the hinted layout uses all the boards allowed, wins with no bruise, and loses without any one of them. In that win, the orange touches a board or the ground frozen, wet and warm.
- Each wild mountain has the picnic ledge at its top, in snow, and all three zones, at least seven columns wide. The child shows whole, on the lowest ground, which is level across the reach.
- No two wild mountains have the same outline. Each hundred allows the right number of boards, and has cliffs, hollows, ridges, long slopes and at least four orders of zones. The child is left of column 55 on at least 30 mountains.
- Where `next` goes, which mountain a win points to, and which ones `mountains` lists.
- All that's printed and read: that `ticks` shows the recorded positions and speeds, that the picture shows them to within a row, the report, and the reading of commands.

## What's checked at run time
Overflow and indexes are checked where they aren't proved, as is that a wall that's hit is at least a meter long, and that no move touches the ground only from below. So the proofs are about calls that don't panic.
