# Seeds in the Flask

A territory contest between growing crystals, served over TCP to any line-by-line client. You drop seeds into a cold liquid and choose their angles. They grow, stall in their own heat and trap pools, while a wandering burner melts old ground free.

    stet build
    tmp/main --listen 127.0.0.1:7000

`--help` lists the other options: the flask's size (360 by 240, and at most 1000 by 1000), the time between ticks (500ms) and a number that fixes the burner's luck. The game is kept in memory, and lasts until the server stops.

## Playing
Connect with `nc 127.0.0.1 7000`, and try:

    join ann
    map
    drop 90 80 30
    watch map 90 80

After half a minute, you'll see something like this:

    ................##............................
    ..............######..........................
    ..............######..........................
    ..........############............##..........
    ............##########........######..........
    ............##########......############......
    ..............########....################....
    ................########..##############......
    ....................################..........
    ..................##########..................
    ..........################....................
    ......##############..########................
    ....################....########..............
    ......############......##########............
    ..........######........##########............
    ..........##............############..........
    ..........................######..............
    ..........................######..............
    ............................##................

| Command | What it does |
|-|-|
| `join NAME` | Takes a new name, and gives you its key |
| `resume NAME KEY` | Comes back to that name. Your crystals grow and score while you're away |
| `drop X Y ANGLE` | Drops a seed, and says at the next tick whether it took. `0 0` is the top left, and angles are degrees counterclockwise from east |
| `map [LAYER] [X Y [SCALE]]` | Draws `owners`, `grains` or `heat`: the whole flask, or around a square with SCALE squares to a row |
| `probe X Y` | Gives a square's temperature, and its grain or pool |
| `grains`, `pools`, `scores` | List the largest grains, the largest trapped pools and the leaders |
| `status` | Shows where the burner is heading, and your seeds and score |
| `watch …` | Repeats any command from the four rows above every fourth tick, until you send another line |
| `help`, `quit` | |

A reply is any number of indented lines, and then one line that begins with `ok` or `no`.

- **Aim.** A crystal has four fast arms at right angles, the first along your angle. Between them it creeps.
- **Mind the heat.** The flask stands in a bath at 20 degrees. Liquid freezes only below 50, and more slowly the warmer it is. Each square that freezes releases 60 degrees, which spreads and can stall any tip nearby, yours or a rival's.
- **Hold ground.** Each tick, you get a point for each square of your solid, and of the pools that you alone have cut off from the glass and the burner.
- **Follow the burner.** It mostly heads for old ground. Its wake is too warm at first, and then it's the best place for a latecomer's seed.
- **Spend well.** You hold up to three seeds, and one grows back every 40 ticks. A seed that doesn't take is free.

## What's proved
These hold for every flask, for any tick that completes:
- A square turns solid only if it was liquid below 50 degrees, and either a seed landed on it or that same grain adjoined it.
- Solid keeps its grain and its owner, unless it's under the flame and turns to liquid.
- Freezing or melting a square leaves its heat unchanged, counting what liquid has yet to release. The flask's heat is always what it began with, plus what the burner gave, less what the bath took.
- The order in which one tick's seeds were dropped makes no difference to the flask.
- Given each side's progress and pace, the side that's picked to win a square is one that no other arrives before. Working out those paces, and handing the square to that side's grain, are only tested.
- Given who holds each square, a territory is the count of that player's squares, and a score rises by exactly that territory. Finding the pools and their holders is only tested.
- Spending a seed takes exactly one from a pouch, which never holds more than three. That it's spent only when a seed takes is only tested.

The rest is only tested: the crystals' shapes, the burner's path, the maps, names and keys, and the protocol, including clients that act at once. That temperatures never fall below the bath's is tested too, and overflow and indexes are checked at run time. If such a check failed during a tick, the server would stop.

## Where things are
In src/, flask.stet is one tick of the physics, built from square, grain, growth, heat and burner. survey.stet finds grains and pools. game.stet is the shared state, with roster and pouch, and clock.stet moves it on. talk.stet serves a connection, with command, report and chart. test/run.stet plays the built server with the largest flask.
