# Notes

## Rules that must always hold
1. A crystal grows only into liquid that adjoins it and is cool enough.
2. Within a flask, my solid ground never becomes someone else's without melting first.
3. A contested square goes to the growth that arrives first, whoever connected or typed first.
4. Melting absorbs exactly the heat that solidifying released, and no heat enters or leaves a flask except by the burner and the bath.
5. No square is colder than the bath, and solid melts only when the burner brings it to 110 degrees.
6. Each played tick I score the territory that I hold, and no square scores for two players.
7. I pay for a seed only if it takes, and nobody else can spend my seeds.
8. Wins go only to a round's top scorers, once each, and a finished round's result never changes.
9. In a break, nothing grows, cools, melts, moves or scores.
10. No ground, heat, growth, points or spent seeds carry into the next round.
11. Nothing that others are told depends on my key, unless they give that very key.
12. Until it lands, nothing that others are told depends on my opening seed's square or angle, and who set theirs first makes no difference.
13. Nobody is replaced while their seed is falling, or their opening seed waits.
14. Neither scouting nor a refused drop changes anything in the game.
15. The points, squares, seeds and wins that a scout sees are those that my own `status` and `wins` give at that tick.
16. Once the server is listening, nothing that clients do can make a tick fail, or end the game.

## Other rules that a player would notice

### The flask
- Squares adjoin only along an edge, both for growth and for the liquid of a pool.
- When growth arrives at exactly the same instant, the side that it came from decides, and the favored side turns with each tick.
- Growth that has stalled keeps its progress, unless the square that it came from melts.
- A grain lives on after its first square melts, and its arms still point from there. Pieces that the burner has parted are listed as one grain, as is a player's later seed on that square at that angle.
- Melting leaves liquid at 50 to 55 degrees.
- The burner's radius is an eighth of the flask's shorter side, and it moves a square as each played tick with an even number begins. So it's shown where it was for the last tick's melting and scores.

### Seeds
- A seed lands as a tick begins, so it beats growth that arrives in that tick. At the flame's edge it may melt in that same tick, but its player is still told that it took, and pays for it.
- Seeds that land on one square in one tick all bounce off. A seed that's dropped just as a round opens lands with the opening seeds, and can hit one.
- No seed grows back in a break, so `status` and `scout` show the pouch as the round ended.
- `status` shows an opening seed from when it's set until its round ends. With `--round 1` that's as it lands, so `status` never says how it landed.
- In `scout`, an opening seed is its player's last drop at once. For everyone else it becomes so as it lands, even if it hits another, so they never see one that was replaced.

### Players
- Anyone may look without joining. Commands, names and keys ignore case.
- One person may play under several names, each with its own seeds and wins. A player may have several connections, but only one seed falling at a time.
- A player lapses 7,200 ticks, counting breaks, after their join or the last drop that the game accepted, whether or not that seed took. In a full game, a newcomer replaces a lapsed player who holds no ground, or else is refused. Ground in a finished flask counts until the break ends. Fewest wins goes first, then the lowest score, then the earliest to join.
- A replaced player's name stays in `results`, but their wins are gone. If still connected they can look, and have to join again to play. `watch scout NAME` goes on to whoever takes the name.

### Maps and lists
- On a coarse map, a character shows the commonest thing in its sample other than cool liquid. Up to scale 10, the sample is all of its squares. At scales 11 to 20 it's every second square each way, at 21 to 30 every third, and so on, so a small or thin crystal can be missing. A whole map is over scale 10 if the flask is wider than 360 or taller than 240. The largest flask's is at 42, and samples every fifth.
- Rivals are drawn by their initial, so two may look alike.
- A list shows the top 20, and `results` names the first 20 of a round's winners by name. `scores` adds your own place, and so does `wins` if you have a win.
- Equal scores or wins go by name. Equal grains go by their owner's name, and then by the seed's y, x and angle, lowest first, which also decides their letters in `map grains`. Equal pools go by the listed square's y, and then its x.

### Addresses and connections
- Beside its 3,000 drops, an address may try 100 joins an hour, and ask 100 questions a second, with bursts of 300. Each repeat of a watch is a question. Every well-formed `drop` from a connection that has joined or resumed counts, whatever the game would answer. A join or a drop counts for an hour, and for up to a minute more.
- A request that's over one of those limits is refused at once and isn't counted. The connection stays open, and a watch goes on.
- Each limit keeps its own count for ten addresses to each connection that the memory allows, and 100,000 at most. Further addresses share counts.
- The server takes 100 connections or more, and one for each further 315 KB beyond its least memory. It needs the file descriptors for them too, and tells the rest that it's full. An Internet address may hold half of them, and a local one all.
- A connection is closed after a wrong key, a line of over 256 bytes, a minute of silence partway through a line, or 30 minutes of silence without a watch. A typo doesn't close it.
