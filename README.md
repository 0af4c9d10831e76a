# Seeds in the Flask

Seeds in the Flask is a game server for a territory contest between growing crystals. Players reach it over TCP, with any client that sends a line at a time. You drop seeds into a cold liquid and choose their angles. They grow, stall in their own heat and trap pools, while a wandering burner melts old ground free. The ground that you hold earns points, and whoever has the most when a round ends wins it.

## Starting a game
Build the server, and start it:

    stet build
    tmp/main --listen 127.0.0.1:7000 --luck 1

`--luck` fixes the burner's random choices, so that the example below runs as shown. Leave it out for a real game. `--help` lists the other options, which set the flask's size (360 by 240, and at most 1000 by 1000), the time between ticks (500ms), and the ticks in a round (2400) and in a break (60). The game is kept in memory, and nothing is saved when the server stops.

## Playing
In another terminal, connect with `nc 127.0.0.1 7000`. Within ten minutes of starting the server, type these lines:

    join ann
    drop 90 80 30
    watch map 90 80

The first takes a name, and gives you a key to come back with. The second drops a seed, and is answered with `ok your seed took at 90,80; you have 2 seeds left`. The third draws the squares around it every two seconds, until you send another line. After half a minute you'll see this, though the tick depends on when you dropped:

          72        77        82        87        92        97        102       107
       68 ........................................................................
       69 ........................................................................
       70 ........................................................................
       71 ..............................##........................................
       72 ............................######......................................
       73 ............................######......................................
       74 ........................############............##......................
       75 ..........................##########........######......................
       76 ..........................##########......############..................
       77 ............................########....################................
       78 ..............................########..##############..................
       79 ..................................################......................
       80 ................................##########..............................
       81 ........................################................................
       82 ....................##############..########............................
       83 ..................################....########..........................
       84 ....................############......##########........................
       85 ........................######........##########........................
       86 ........................##............############......................
       87 ........................................######..........................
       88 ........................................######..........................
       89 ..........................................##............................
       90 ........................................................................
       91 ........................................................................
      # yours  + your pool  A rival  a its pool  : shared  * burner  ~ warm  . cool
    ok owners at tick 70

The ruler gives x, and each row begins with its y. Send `map` to see the whole flask, with the burner.

### Commands
| Command | What it does |
|-|-|
| `join NAME` | Takes a new name, and gives you its key |
| `resume NAME KEY` | Comes back to that name. Your crystals grow and score while you're away |
| `drop X Y ANGLE` | Drops a seed, and says at the next tick whether it took, or in a break sets your opening seed. `0 0` is the top left, and angles are degrees counterclockwise from east |
| `map [LAYER] [X Y [SCALE]]` | Draws `owners`, `grains` or `heat`: the whole flask, or around a square with SCALE squares to a row |
| `probe X Y` | Gives a square's temperature, and its grain or pool |
| `grains`, `pools`, `scores` | List the largest grains, the largest trapped pools and the leaders |
| `results`, `wins` | List the last 20 rounds with their winners, and the players with the most wins |
| `scout NAME` | Shows any player's points, squares, seeds and wins, and the square and angle of their latest drop that was answered with `ok` |
| `status` | Shows where the burner is heading, when the round ends or the next opens, and your score, seeds and opening seed |
| `watch …` | Repeats any command from the six rows above every fourth tick, until you send another line |
| `help`, `quit` | List the commands, and leave |

A reply is any number of indented lines, and then one line that begins with `ok` or `no`.

### How to win
- **Aim.** A crystal has four fast arms at right angles, the first along your angle. Between them it creeps. The angle also decides how much it grows, and some are much weaker: alone for 300 ticks, a seed at 11 degrees grew to 1,969 squares, and one at 36 to 4,421.
- **Mind the heat.** The flask stands in a bath at 20 degrees. Liquid freezes only below 50, and more slowly the warmer it is. Each square that freezes releases 60 degrees, which spreads and can stall any tip nearby, yours or a rival's.
- **Hold ground.** Each tick, you get a point for each square of your solid and of your pools. A pool is liquid that's cut off from the glass and the burner's flame, and it's yours if all the solid that it touches is. So a rival's seed inside it makes it nobody's.
- **Follow the burner.** It mostly heads for old ground. Its wake is too warm at first, and then it's the best place for a latecomer's seed.
- **Spend well.** You hold up to three seeds, and one grows back every 40 ticks. A seed that doesn't take is free.

An address may try 3,000 drops an hour, over all its names and connections. In a full game of 10,000 players, a newcomer can replace someone who hasn't dropped for 7,200 ticks, so one address can't keep everyone out. Several addresses can still keep a game full, and so can one if the clock is slow.

### Rounds
`--round N` sets a round's ticks, and `--break N` those between rounds. The count of ticks never restarts. With 10 and 5, ticks 1 to 10 are played, you see the break at 10 to 14 and a fresh flask at 15, and 16 to 25 are played. `--round 0` plays one endless game.

- **Winning.** After a round's last tick, everyone with the top score gains a win, unless that score is 0.
- **The break.** The flask, the burner and the scores stay as they ended. You can still look and join.
- **Opening seeds.** In a break, `drop` sets your opening seed, even if you have no seeds left, and another replaces it. Nobody else sees it until it lands, so `scout` shows them your drop before it. It lands in the next round's first tick, whether or not you're connected, and collides or is paid for as any seed is. From the break's end, it's your one falling seed.
- **The next round** has a new flask, and everyone has 0 points and three seeds. The burner carries on from where it stood, and so do names, keys, wins, last drops and watches.

## Memory
The server's memory limit is `STET_MEMORY`, as in `STET_MEMORY=64M`, or else the container's or the machine's.

| Flask | Least memory |
|-|-|
| 16 by 16 | 46M |
| 360 by 240, the default | 63M |
| 1000 by 1000, the largest | 244M |

That leaves room for 10,000 players, 100 connections and the most crowded flask, whatever clients send. With less, the server doesn't start: it says how much to set, and exits with 1. More memory goes to more connections, about three for each megabyte. In a flood from very many addresses (over 1,000 with the least memory), an address's limits may be applied early.

## What's proved
`stet prove` shows that these hold in every game, of any size. They're about what the game does with a request, and the answer that it hands to your connection.

- **Growth.** Only liquid below 50 degrees freezes. It goes to a seed that lands there alone, or else to the adjoining growth that gets across first. The order of a tick's drops makes no difference to the flask, and a grain's owner makes none to its pace or to a tie.
- **Heat.** Within a flask, solid keeps its owner until the flame brings it to 110 degrees, and then it melts. Melting absorbs exactly what freezing released, heat comes and goes only by the burner and the bath, and no square is colder than the bath.
- **Points.** Each played tick adds exactly your solid and your pools to your score, and no square counts for two players. No command changes the flask, or the score, seeds or wins of anyone who stays in the game.
- **Seeds.** The game accepts a drop just if it's over the flask, and either it's a break, or you have a seed and none falling. You pay only if it takes, and a seed grows back every 40 played ticks, up to three. A drop that the game refuses changes nothing, and none reaches it without passing its address's limit.
- **Names.** The game accepts a free name if there's room, and a `resume` just if it has that name's key. A connection drops seeds only for a player that it has joined or resumed as. You can be replaced only in a full game, if you've lapsed, hold no ground and have no seed falling or waiting.
- **Rounds.** Rounds and breaks last as long as their lengths say. Just the top scorers gain a win, unless their score is 0, and a round's result never changes. A break leaves the flask, the burner and the scores alone, and ends with a fresh flask, 0 points and three seeds. Each opening seed then either takes or hits another.
- **Scouting.** No question changes the game. A seed becomes your last drop as it lands, just if it takes or is an opening seed.
- **Secrets.** The game's answers to questions, joins and drops don't depend on anyone's key, and every wrong key is refused alike. Until your opening seed lands, its answers to others don't depend on that seed's square or angle.
- **Ticks.** A tick always ends, and no check in it can fail unless a count overflows, which takes billions of ticks.
- **The memory budget.** Its sums fit in three quarters of the limit with 100 connections or more. It asks for at most 64M for the default flask, and 256M for any.

## What's only tested
`stet test --scripts` tries these on examples, on generated games and on the built server.

- The server reads lines and options correctly, its clock keeps time, and it copes with clients that act at once or disconnect.
- Maps, probes, lists, `status` and `scout` show the right things in the right order, and agree with each other. The lines that are sent give no secret away, and keys are random.
- A grain's angle gives its crystal the right shape, and the flame has the right shape and path.
- A connection acts as the player that it last joined or resumed as, and sees only that player's waiting opening seed.
- A player lapses after 7,200 ticks, and a join to a full game replaces the right one.
- An address's joins, drops and questions are counted correctly. Its limits can refuse a request that the game would accept.
- The server stays within its memory, since the sizes in the budget are measured.

Nothing checks how long a reply takes, though keys are compared in constant time. Outside a tick, overflow and indexes are checked at run time, and a failed check ends just that connection.

## Where things are
SPEC.md is the brief, and NOTES.md has the rules that must always hold and the finer rules of play. The program is in src/, where a module's tests are in it or beside it.

| Files in src/ | What they do |
|-|-|
| flask, with grid, square, grain, growth, heat and burner | One tick of the physics |
| board, with survey, flood, census and shortlist | Keep the flask with its pools and ranked grains. territory has the rule that the pools are proved against |
| game and its part tick, with roster, keyring, pouch, schedule and results | The shared state, which clock moves on. counter has the sums that could overflow |
| falling and opening | How a seed lands and is paid for, and the life of an opening seed |
| talk, with command, quota, report and chart | Serve a connection, within its address's limits |
| main and budget | Read the options, and share out the memory |
| secrecy | The proofs about keys and opening seeds. A new kind of request has to be added to them |
| scenes/ and main.tests | Run the whole server on a simulated network and clock. A new question goes in `every_question`, in scenes/helpers.tests |

The scripts in test/ share driver.stet, which starts the built server and talks to it. run.stet plays the largest flask, rounds.stet takes it through a break, and hoard.stet tries to keep a game full. mixes.stet and unread.stet flood a server that has its least memory. paces.stet needs no server, and checks the range of every possible pace.

`stet test --scripts` leaves out slow/memory.stet, which floods the server from 130,000 addresses and can take over a minute. Run that from the project's top, with any free port:

    stet build
    PROGRAM=tmp/main PORT=7001 stet run slow/memory.stet

It prints nothing if it passes, and leaves the server's log in server.log.
