# Reviews

## 2027-01-08, at ccac39e
One bug, which needs a tight memory limit. I found none in the rules of play or in `scout`.

### Bug: under a tight memory limit, joins end the server and lose everyone's game
- **Input.** Run `STET_MEMORY=160M tmp/main --listen 127.0.0.1:7000 --width 1000 --height 1000 --luck 1`. Join as ann, and send `drop 5 5 0`. Then send `join p0`, `join p1` and so on, 100 a second. Send each 100 from another loopback address, to stay within the limit on joins.
- **Right answer.** Each join is accepted or gets a `no`, and the game goes on. Rule 9 in NOTES.md says that nothing a player does can make a tick fail, and NOTES.md promises room for 10,000 players.
- **What it did.** After 1,100 joins, at about tick 19, the tick panicked with "the shared state can't grow, because the process is near its memory limit". The server exited with 101, and every name, score and win was lost. It did so in both of two runs. Without the joins, it was still running at tick 65, when I stopped it.
- **How far it reaches.** The default flask fails the same way with 16M, after 2,100 joins. With all 10,000 joins, it fails with 20M and the largest flask with 164M, while 24M and 170M are enough. With 150M or less, the largest flask prints `listening` and then dies with no player at all. README.md warned only of "running out of memory", but this comes with about a fifth of the limit unused.

### For the owner to decide
These follow from rules in NOTES.md, but could hurt a player.
- **One person can keep newcomers out for good.** The limit on joins slows the filling of the roster, which takes 100 addresses an hour, or one address about four days. Nothing limits keeping it full. One connection sent `resume` and `drop` for 10,000 names in under 0.1 s, and doing that once in 7,200 ticks keeps them all from lapsing. At tick 15,000 a newcomer still got `no the game is full`. While it fills, a real player who has lapsed can be replaced, and lose their wins.
- **`scout` hides a waiting opening seed from rivals,** though the ticket asks for the latest drop that got `ok`. It's the open question in NOTES.md, and the program does what that says. Showing it would let a rival copy its square and block it for free, so I'd keep it hidden.
- **NOTES.md no longer says that a coarse map only samples.** It says that a character shows the commonest thing in its squares. In the largest flask, a crystal from `drop 101 101 0` was missing from the whole map for 55 ticks, by which time it held 145 squares. The ticket on rounds accepted the sampled map, so only the note is wrong.

### What I tried, on the built server
- **Views.** Bots played two rounds in each of three flasks. In each break I probed every square, and found the pools with a separate flood fill. That agreed with the probes, `pools`, `grains`, the squares in `scores`, and all three maps at scales 1 to 10. `scout` agreed with `status` and the rounds' winners, and showed an opening seed only to its player.
- **Growth.** Lone crystals at ten angles, for the direction and reach of their arms.
- **Lines.** Capitals, tabs, CR LF, bytes that aren't text, numbers at and past each limit, names such as `ok`, lines of 256 and 257 bytes, a line split across a watch's frames, and a minute's pause in a line.
- **Callers.** A close, a half-close and a reset while a seed fell. Twenty connections asking for one name, and dropping for one player. A drop with `--tick 1m`, and a restart.
- **A full game.** 10,000 players, with 9,999 opening seeds and as many tied winners. A player who was replaced while connected and watched, and a newcomer who took that name.
- **Floods.** Eight kinds of line from 20 connections, and `scores` and `map` in a full game, didn't slow the clock. Unread replies on as many connections as fit didn't stop the server, with limits from 16M to 512M.
