# An Orange Down the Mountain

A bouncing puzzle for the terminal. An orange slips from a picnic at the summit, and a child waits at the bottom. Set a few angled boards so that it gets there unsquashed, on each of six mountains.

    stet build
    tmp/main

Type `drop` to let the orange go, `board COLUMN ROW ANGLE` to set a board, `hint` if you're stuck and `help` for the rest. This wins the fifth mountain:

    printf 'mountain 5\nboard 8 15 -60\nboard 24 11 15\nboard 41 11 -30\ndrop\n' | tmp/main

    21 |\_/ **
    20 |#### *
    19 |#### **
    18 |####  *
    17 |####  **
    16 |###### \**
    15 |########1#****                  ooo
    14 |#########\##^^****           ooo   ooo
    13 |############^^^^^^****     **        ooo
    12 |############^^^^^^^^::*** **           \o
    11 |############^^^^^^^^:___2"""      :     \3\o
    10 |############^^^^^^^^:::::::::   ::::       \~~~
     9 |############^^^^^^^^::::::::::::::::^^^       ~~~
     8 |############^^^^^^^^::::::::::::::::^^^^^^^^^^  ~~~
     7 |############^^^^^^^^::::::::::::::::^^^^^^^^^^^^^^^~
     6 |############^^^^^^^^::::::::::::::::^^^^^^^^^^^^^^^^~~
     5 |############^^^^^^^^::::::::::::::::^^^^^^^^^^^^^^^^^^~~
     4 |############^^^^^^^^::::::::::::::::^^^^^^^^^^^^^^^^^^^:~
     3 |############^^^^^^^^::::::::::::::::^^^^^^^^^^^^^^^^^^^::~~
     2 |############^^^^^^^^::::::::::::::::^^^^^^^^^^^^^^^^^^^::::~~o     \O/
     1 |############^^^^^^^^::::::::::::::::^^^^^^^^^^^^^^^^^^^:::::::oooo@/ \
     0 |############^^^^^^^^::::::::::::::::^^^^^^^^^^^^^^^^^^^:::::::::::::::::
        +----+----+----+----+----+----+----+----+----+----+----+----+----+----+-
        0    5    10   15   20   25   30   35   40   45   50   55   60   65   70
        [snow       [forest [desert         [forest            [desert
    This drop: * frozen  ~ wet  o warm  X bruise  @ orange
      0.00 s  column 4, row 21   slips from the picnic, frozen
      1.35 s  column 7, row 16   hits board 1 at 5 m/s
      2.85 s  column 25, row 11  hits board 2 at 12 m/s
      3.35 s  column 29, row 14  is now warm
      5.20 s  column 40, row 11  hits board 3 at 6 m/s
      5.50 s  column 44, row 10  is now wet
      8.60 s  column 61, row 1   is now warm
    Bruises: 0. Condition: warm. Landing place: column 66, row 1, in the desert.
    The child catches a perfect orange. You win!

| Zone | The orange is | And it | Bruises at | Stays so after leaving for |
|-|-|-|-|-|
| `#` snow | frozen | bounces high | 15 m/s | 1.5 s |
| `^` forest | wet | sticks | 12 m/s | 2 s |
| `:` desert | warm | rolls | 8 m/s | 1 s |

## What's proved
- The orange's path, from the picnic to its landing place, never touches or crosses a board or the ground, at any speed. That a board lies where you set it, and that the picture shows that path, are only tested.
- The same boards give the same fall, in whatever order they're set. A fall is traced in whole numbers, with no clock and no randomness.
- Each of the six mountains has a legal layout that wins, and a drop with no boards loses. The compiler traces those twelve falls.
- Every drop ends. It's a win exactly when it ends in the child's reach with at most three bruises. How far the child reaches, and how many bruises a hit leaves, are only tested.
- In one hit, a frozen orange gets back at least 70% of a speed of 4 m/s or more. A wet one never bounces, and stops dead unless the hit is a glancing one. A warm one hardly bounces and is hardly slowed. Working out a hit's speed from a board's angle, and the new direction afterward, is only tested.
- A condition lasts at least one second outside its zone, and is gone in the tick after two. That a fall applies this in each tick, with the right zone, is only tested.
- You never have more boards than the mountain allows, and a refused change leaves your boards as they were.

## What's only tested
- Whole falls are believable: with generated layouts, the orange never stops in midair, climbs higher than its energy allows or runs out of time.
- Every mountain can be won without a bruise, and the hints lead to a win from any layout.
- The picture, the report and the reading of commands.

Overflow and indexes are checked at run time where they aren't proved, so the proofs are about calls that don't panic.
