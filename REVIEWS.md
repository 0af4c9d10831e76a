# Reviews

## 2027-01-08, at ccac39e
One bug, which needs a tight memory limit. I found none in the rules of play or in `scout`.

### Bug: under a tight memory limit, joins end the server and lose everyone's game
- **Input.** Run `STET_MEMORY=160M tmp/main --listen 127.0.0.1:7000 --width 1000 --height 1000 --luck 1`. Join as ann, and send `drop 5 5 0`. Then send `join p0`, `join p1` and so on, 100 a second. Send each 100 from another loopback address, to stay within the limit on joins.
- **Right answer.** Each join is accepted or gets a `no`, and the game goes on. Rule 9 in NOTES.md says that nothing a player does can make a tick fail, and NOTES.md promises room for 10,000 players.
- **What it did.** After 1,100 joins, at about tick 19, the tick panicked with "the shared state can't grow, because the process is near its memory limit". The server exited with 101, and every name, score and win was lost. It did so in both of two runs. Without the joins, it was still running at tick 65, when I stopped it.
- **How far it reaches.** The default flask fails the same way with 16M, after 2,100 joins. With all 10,000 joins, it fails with 20M and the largest flask with 164M, while 24M and 170M are enough. With 150M or less, the largest flask prints `listening` and then dies with no player at all. README.md warned only of "running out of memory", but this comes with about a fifth of the limit unused.

### For the owner to decide
These follow from rules in NOTES.md, but could hurt a player.
- **One person can keep newcomers out for good.** The limit on joins slows the filling of the roster, which takes 100 addresses an hour, or one address about four days. Nothing limits keeping it full. One connection sent `resume` and `drop` for 10,000 names in under 0.1 s, and doing that once in 7,200 ticks keeps them all from lapsing. At tick 15,000 a newcomer still got `no the game is full`. While it fills, a real player who has lapsed can be replaced, and lose their wins.
- **`scout` hides a waiting opening seed from rivals,** though the ticket asks for the latest drop that got `ok`. It's the open question in NOTES.md, and the program does what that says. Showing it would let a rival copy its square and block it for free, so I'd keep it hidden.
- **NOTES.md no longer says that a coarse map only samples.** It says that a character shows the commonest thing in its squares. In the largest flask, a crystal from `drop 101 101 0` was missing from the whole map for 55 ticks, by which time it held 145 squares. The ticket on rounds accepted the sampled map, so only the note is wrong.

### What I tried, on the built server
- **Views.** Bots played two rounds in each of three flasks. In each break I probed every square, and found the pools with a separate flood fill. That agreed with the probes, `pools`, `grains`, the squares in `scores`, and all three maps at scales 1 to 10. `scout` agreed with `status` and the rounds' winners, and showed an opening seed only to its player.
- **Growth.** Lone crystals at ten angles, for the direction and reach of their arms.
- **Lines.** Capitals, tabs, CR LF, bytes that aren't text, numbers at and past each limit, names such as `ok`, lines of 256 and 257 bytes, a line split across a watch's frames, and a minute's pause in a line.
- **Callers.** A close, a half-close and a reset while a seed fell. Twenty connections asking for one name, and dropping for one player. A drop with `--tick 1m`, and a restart.
- **A full game.** 10,000 players, with 9,999 opening seeds and as many tied winners. A player who was replaced while connected and watched, and a newcomer who took that name.
- **Floods.** Eight kinds of line from 20 connections, and `scores` and `map` in a full game, didn't slow the clock. Unread replies on as many connections as fit didn't stop the server, with limits from 16M to 512M.

## 2027-01-08, a second review, at eebbc74
The bug above is still open, and reaches further than was reported: a stranger can end the server without adding a player. The only other bug is a small one, in a list's order.

### Bug: under a tight memory limit, a stranger ends the server without getting into the game
- **Input, with refused joins.** Run `STET_MEMORY=24M tmp/main --listen 127.0.0.1:7000 --luck 1`. Join as ann, and send `drop 5 5 0`. Then, from one new loopback address after another, connect, send `join ann`, read `no that name is taken` and close.
- **Input, with unread replies.** Start the same game with 16M. From one address, open connections until the server is full, which takes 63, each with a 2 KB receive buffer and 536-byte segments, as in test/unread.stet. Send `help` on each as it opens, and read the reply. Then send 10,000 more on each, and read nothing.
- **Right answer.** The stranger is refused or sent away, and ann plays on. Rule 9 says that nothing a player does can make a tick fail, and NOTES.md says that the server takes only the connections that its memory allows.
- **What it did.** The tick panicked with "the shared state can't grow, because the process is near its memory limit". The server exited with 101, and the game was lost, with ann still its only player. The refused joins took about 24,000 addresses and 5 s, in both of two runs. The unread replies took about a second, in all of three.
- **How far it reaches.** The first review found 24M and 170M enough for a full roster, and unread replies harmless from 16M up. Neither makes a limit safe. Each number of addresses below is rounded, and "largest" is 1000 by 1000.

| Flask | Stranger sends | The server died with | It lived with |
|-|-|-|-|
| Default | Refused joins | 24M (24,000 addresses), 32M (53,000), 48M (98,000) | 56M, 64M and 128M (130,000) |
| Largest | Refused joins | 170M (30,000), 180M (60,000), 200M (109,000) | Nothing higher was tried |
| Default | Unread replies | 16M | 17M to 64M |
| Largest | Unread replies | 160M, 164M | 170M to 384M |

### Small bug: `grains` doesn't break ties by name
- **Input.** With `--width 64 --height 64 --luck 3 --round 10`, zed sends `drop 10 10 0` and ann `drop 50 10 0` in the same tick. Ask for `grains` in the break.
- **Right answer.** ann's grain comes first, since both have 9 squares and NOTES.md says of lists that "Ties go by name". `scores` does put ann first.
- **What it did.** It listed zed's grain as A, and ann's as B. No score or win depends on this, and the note may have been meant for `scores` and `wins` alone.

### For the owner to decide
- **Some angles are simply better, whichever way the rival lies.** Alone in open liquid for 300 ticks, a seed at 11 degrees grew to 1,969 squares, and one at 36 to 4,421. One at 45 grew to 2,665, against 4,333 at 43. In 12 default rounds with one seed each, from six lucks and both sides of the flask, 36 beat 11 in all but one. README.md says only that the angle aims the arms, and nothing claims or notes how even the angles are.
- **One seed inside a rival's pool takes the whole pool from them at once.** ann's `drop 40 40 0` and `drop 90 90 0` trapped 1,497 squares. bob's `drop 65 65 0` in the middle cut her ground from 5,403 squares to 3,920 in one tick, and `probe` then said "trapped by rival players". That follows NOTES.md. But README.md's "Hold ground" promises points for "the pools that you alone have cut off", which she had.

### What I tried, on the built server
- **Long games.** 100,000 ticks of short rounds, with 349,000 connections that resumed, dropped, watched and were reset, and memory stayed flat. 200 bots played the largest flask past a round's end, with 13,000 pools and 2,400 grains at their peaks, and 170M was enough.
- **Growth.** Every angle from 0 to 45 grew four arms of equal reach. Eight turns and mirror images of one angle grew to the same area.
- **Maps.** 1,300 close-ups at scales from 1 to 1000, at the corners and within, in flasks from 16 by 16 to 999 by 997, two of them long and thin. Each had even rows, and covered the square that was asked for.
- **Lines.** First lines that resemble HTTP or telnet, and signed or padded numbers. A `drop` cut short by a close spent no seed. A join's key arrived even when a long line, a wrong key or `quit` came right behind it. Half a line during a watch was timed out after a minute.
- **Floods.** Five kinds of line on 1,000 connections, and drops on 3,000 in a game with 10,000 opening seeds, didn't slow the clock. Maps from 2,000 addresses at once cost it a tenth of its ticks, and held up one `status` for 4 s. A probe from each of 130,000 addresses did no harm with 24M.
- **Options.** The extremes of `--luck`, `--round` and `--break`, and listening on IPv6.
