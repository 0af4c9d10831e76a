# Seeds in the Flask

A territory contest between growing crystals, served over TCP to any line-by-line client. You drop seeds into a cold liquid and choose their angles. They grow, stall in their own heat and trap pools, while a wandering burner melts old ground free. Whoever has the most points when a round ends wins it.

    stet build
    tmp/main --listen 127.0.0.1:7000

`--help` lists the other options: the flask's size (360 by 240, and at most 1000 by 1000), the time between ticks (500ms), the ticks in a round (2400) and in a break (60), and a number that fixes the burner's luck. The game is kept in memory, and lasts until the server stops.

## Memory
The server's memory limit is `STET_MEMORY`, as in `STET_MEMORY=64M`, or else the container's or the machine's.

| Flask | Least memory |
|-|-|
| 16 by 16 | 46M |
| 360 by 240, the default | 63M |
| 1000 by 1000, the largest | 244M |

That leaves room for 10,000 players, 100 connections and the most crowded flask, whatever clients send. With less, the server doesn't start: it says how much to set, and exits with 1. More memory goes to more connections, about three for each megabyte. In a flood from very many addresses (over 1,000 with the least memory), an address's limits may be applied early.

## Playing
Connect with `nc 127.0.0.1 7000`, and try:

    join ann
    map
    drop 90 80 30
    watch map 90 80

After half a minute, you'll see something like this:

    ................##............................
    ..............######..........................
    ..............######..........................
    ..........############............##..........
    ............##########........######..........
    ............##########......############......
    ..............########....################....
    ................########..##############......
    ....................################..........
    ..................##########..................
    ..........################....................
    ......##############..########................
    ....################....########..............
    ......############......##########............
    ..........######........##########............
    ..........##............############..........
    ..........................######..............
    ..........................######..............
    ............................##................

| Command | What it does |
|-|-|
| `join NAME` | Takes a new name, and gives you its key |
| `resume NAME KEY` | Comes back to that name. Your crystals grow and score while you're away |
| `drop X Y ANGLE` | Drops a seed, and says at the next tick whether it took, or in a break sets your opening seed. `0 0` is the top left, and angles are degrees counterclockwise from east |
| `map [LAYER] [X Y [SCALE]]` | Draws `owners`, `grains` or `heat`: the whole flask, or around a square with SCALE squares to a row |
| `probe X Y` | Gives a square's temperature, and its grain or pool |
| `grains`, `pools`, `scores` | List the largest grains, the largest trapped pools and the leaders |
| `results`, `wins` | List the last 20 rounds with their winners, and the players with the most wins |
| `scout NAME` | Shows any player's points, squares, seeds and wins, and the square and angle of their latest drop that was answered with `ok` |
| `status` | Shows where the burner is heading, when the round ends or the next opens, and your score, seeds and opening seed |
| `watch …` | Repeats any command from the six rows above every fourth tick, until you send another line |
| `help`, `quit` | |

A reply is any number of indented lines, and then one line that begins with `ok` or `no`.

- **Aim.** A crystal has four fast arms at right angles, the first along your angle. Between them it creeps. The angle also decides how much it grows, and some are much weaker: alone for 300 ticks, a seed at 11 degrees grew to 1,969 squares, and one at 36 to 4,421.
- **Mind the heat.** The flask stands in a bath at 20 degrees. Liquid freezes only below 50, and more slowly the warmer it is. Each square that freezes releases 60 degrees, which spreads and can stall any tip nearby, yours or a rival's.
- **Hold ground.** Each tick, you get a point for each square of your solid, and of the pools that you alone have cut off from the glass and the burner. A rival's seed inside a pool makes it nobody's.
- **Follow the burner.** It mostly heads for old ground. Its wake is too warm at first, and then it's the best place for a latecomer's seed.
- **Spend well.** You hold up to three seeds, and one grows back every 40 ticks. A seed that doesn't take is free.

An address may try 3,000 drops an hour, over all its names and connections. In a full game of 10,000 players, a newcomer can replace someone who hasn't dropped for 7,200 ticks, so one address can't keep everyone out. Several addresses can still keep a game full, and so can one if the clock is slow.

## Rounds
`--round N` sets a round's ticks, and `--break N` those between rounds. The count of ticks never restarts. With 10 and 5, ticks 1 to 10 are played, you see the break at 10 to 14 and a fresh flask at 15, and 16 to 25 are played. `--round 0` plays one endless game.

- **Winning.** After a round's last tick, everyone with the top score gains a win, unless that score is 0.
- **The break.** The flask, the burner and the scores stay as they ended. You can still look and join.
- **Opening seeds.** In a break, `drop` sets your opening seed, even if you have no seeds left, and another replaces it. Nobody else sees it until it lands, so `scout` shows them your drop before it. It lands in the next round's first tick, whether or not you're connected, and collides or is paid for as any seed is. From the break's end, it's your one falling seed.
- **The next round** has a new flask, and everyone has 0 points and three seeds. The burner carries on from where it stood, and so do names, keys, wins, last drops and watches.

## What's proved
These hold for every game, of any size. They cover what the game does with a request, and the answer that it hands to your connection. Reading your lines and sending the replies is only tested, as is the counting for an address's limits, which can refuse a join, a drop or a question that the game would accept.

**Each flask**
- A square turns solid only if it was liquid below 50 degrees, and either a seed landed on it or that same grain adjoined it.
- A seed that lands alone in cool liquid gets its square. Any other liquid goes to the adjoining growth that gets across first, and until one does, each moves on at its pace, slowed by the square's warmth. The flame may melt a square in the tick that it froze. How a pace follows from a grain's angle, and so a crystal's shape, is only tested.
- The order in which one tick's seeds were dropped makes no difference to the flask. Who owns a grain makes none to its pace, or to a tie.
- Solid keeps its grain and its owner until it melts, and it melts just when the flame brings it to 110 degrees. The flame's shape and path are only tested.
- Between ticks, every square is at 20 degrees or more, and under 110.
- Freezing or melting a square leaves its heat unchanged, counting what liquid has yet to release. The flask's heat is always what it began with, plus what the burner gave, less what the bath took.

**The game**
- A played tick moves the flask on once, with all the seeds that were falling. No command changes the flask, or the score, seeds or wins of anyone who stays in the game.
- A player is replaced only by a join to a full game, and only if they've lapsed by not dropping for a long time, hold no ground, and have no seed falling or waiting. How long it takes to lapse is only tested. The choice among such players goes by fewest wins and then lowest score, but that a join uses that choice is only tested.
- Each played tick, a score rises by exactly the player's solid, plus each pool that touches only their solid, and neither the glass nor that tick's flame. No square counts for two players.
- A player pays one seed if theirs takes, and otherwise nothing. One grows back every 40 played ticks, up to three.
- A player's drop is accepted just if it's over the flask, and either it's a break, or they have a seed and none falling. The game accepts a free name if there's room, and a `resume` just if it has that name's key.
- A drop reaches the game only if its address's limit has allowed it. One that the game refuses changes nothing in it.
- A connection drops seeds only for a player that it has joined or resumed as. That it drops for the latest of those, and sees only that player's waiting opening seed, is only tested.
- A tick's work always ends, and no check in it can fail, unless a count or a total overflows, which takes billions of ticks.
- The budget for memory fits in three quarters of the limit, has at least 100 connections, and asks for no more than 64M for the default flask, or 256M for any. Its sizes are measured, so that the server stays within it is only tested.

**Rounds**
- Rounds and breaks begin and end at the ticks that their lengths give. Reading those from the options is only tested.
- As a round ends, each player with the top score gains one win, unless it's 0. There's no other way to gain one, and a newcomer has none.
- A round's result has the top score and names only its winners, all of them up to 20. It never changes, and is dropped after 20 more rounds. That the names are in order, each once, is only tested.
- A break's ticks leave the flask, the burner, the scores and the opening seeds alone, except that the last brings a flask of liquid at 20 degrees with no growth under way, and gives everyone 0 points and three seeds.
- A drop in a break replaces just that player's opening seed. It lands in the next played tick, and either takes or hits another. That it survives a disconnection is only tested.
- Opening seeds land together, so their order makes no difference to the flask. That it makes none to any reply is only tested.

**Scouting**
- The code that answers a question can only read the game, so a scout's answer changes nothing in it. The game answers a scout just if somebody has that name.
- A seed becomes its player's last drop as it lands, just if it takes or is an opening seed. Nothing else changes that, neither melting nor a new round, and a newcomer has none. An opening seed that hasn't landed counts as the last drop for its own player alone.
- The lines that a scout is sent are only tested, including that their points, squares, seeds and wins agree with `status` and `wins`.

**Secrets**
- The game's answer to a question, a join or a drop never depends on anyone's key. A wrong key is refused in the same way, however near it was. That keys are random is only tested.
- Until your opening seed lands, the game's answers to everyone else's questions (`scout` among them), joins, resumes and drops don't depend on its square or angle.
- That the lines which are sent give neither secret away is only tested, and a new kind of request has to be added to these proofs. Nothing checks how long a reply takes, though keys are compared in constant time.

The rest is only tested: that the clock keeps time, what maps, probes, lists and `status` show, and clients that act at once. Outside a tick, overflow and indexes are checked at run time, and a failed check ends just that connection.

## Where things are
In src/, flask.stet is one tick of the physics, built from square, grain, growth, heat and burner. survey.stet finds the pools, with flood, and territory.stet has the rule that they're proved against. census.stet ranks the grains. game.stet is the shared state, with roster, keyring, pouch, falling, schedule and results, and clock.stet moves it on. counter.stet has the sums that could overflow. budget.stet shares out the memory, and shortlist.stet keeps a ranking's first 20. talk.stet serves a connection, with command, report and chart, and secrecy.stet has the proofs about keys and opening seeds.

test/run.stet plays the built server with the largest flask, test/rounds.stet takes it through a break, test/hoard.stet tries to keep it full, test/mixes.stet and test/unread.stet flood it while it has its least memory, and test/paces.stet checks the range of every possible pace.

slow/memory.stet floods it from 130,000 addresses, which takes too long for the gate. Run it from an empty folder, with the built server's path in `PROGRAM` and a free port in `PORT`.
