# Notes

## Open questions
None.

## Rules that must always hold
1. A crystal grows only into liquid that adjoins it and is cool enough.
2. Within a flask, my solid ground never becomes someone else's without melting first.
3. A contested square goes to the growth that arrives first, whoever connected or typed first.
4. Melting absorbs exactly the heat that solidifying released, and no heat enters or leaves a flask except by the burner and the bath.
5. Each played tick I score the territory that I hold, and no square scores for two players.
6. I pay for a seed only if it takes, and nobody else can spend my seeds.
7. Nothing that others are told depends on my key, unless they give that very key.
8. No square is colder than the bath, and solid melts only when the burner brings it to 110 degrees.
9. Once the server is listening, nothing that clients do can make a tick fail, or end the game.
10. Wins go only to a round's top scorers, once each, and a finished round's result never changes.
11. No ground, heat, growth, points or spent seeds carry into the next round.
12. Until it lands, nothing that others are told depends on my opening seed's square or angle, and who set theirs first makes no difference.
13. In a break, nothing grows, cools, melts, moves or scores.
14. Nobody is replaced while their seed is falling, or their opening seed waits.
15. Scouting changes nothing in the game.
16. The points, squares, seeds and wins that a scout sees are those that my own `status` and `wins` give at that tick.
17. A refused drop changes nothing in the game.

## Other rules that a player would notice
- Nothing is saved, so a restart loses the names, wins and results too.
- Squares adjoin only along an edge, both for growth and for the liquid of a pool.
- A seed lands as a tick begins, so it beats growth that arrives in that tick.
- Seeds that land on one square in one tick all bounce off, and cost nothing. A seed that's dropped just as a round opens lands with the opening seeds, and can hit one.
- A seed that takes at the flame's edge may melt in that same tick. Its player is told that it took, and pays for it.
- With `--round 1`, a break begins as the opening seeds land, so `status` never says how they landed.
- No seed grows back in a break, so `status` and `scout` show the pouch as the round ended.
- In `scout`, only its own player sees a waiting opening seed. Others get the line that they got before it was set, which may be `ann has dropped no seed`.
- An opening seed that hits another still becomes the last drop that `scout` shows, since it was answered with `ok`. One that was replaced is never shown to others.
- `watch scout NAME` follows the name, so if its player is replaced, it goes on to whoever takes the name. With a bad name it gets the usage of `watch`, as any bad watch does.
- When growth arrives at exactly the same instant, the side that it came from decides, and the favored side turns with each tick.
- A pool is trapped if it has no path to the glass or to the burner's flame. It's a player's territory if all the solid that it touches is theirs, so a rival's seed inside it makes it nobody's.
- Growth that has stalled keeps its progress, unless the square that it came from melts.
- A grain lives on after its first square melts, and its arms still point from there. Pieces that the burner has parted are listed as one grain, as is a player's later seed on that square at that angle.
- Melting leaves liquid at 50 to 55 degrees.
- The burner's radius is an eighth of the flask's shorter side, and it moves a square as each played tick with an even number begins. So it's shown where it was for the last tick's melting and scores.
- One person may play under several names, each with its own seeds and wins.
- A player may have several connections, but only one seed falling at a time.
- Anyone may look without joining. Commands and names ignore case.
- On a coarse map, a character shows the commonest thing in its sample other than cool liquid. Up to scale 10, the sample is all of its squares. At scales 11 to 20 it's every second square each way, at 21 to 30 every third, and so on, so a small or thin crystal can be missing. A whole map is over scale 10 if the flask is wider than 360 or taller than 240. The largest flask's is at 42, and samples every fifth.
- Rivals are drawn by their initial, so two may look alike.
- A list shows the top 20. `scores` adds your own place, and so does `wins` if you have a win. Equal scores or wins go by name.
- Equal grains go by their owner's name, and then by the seed's y, x and angle, lowest first. That also decides which 20 are listed, and their letters in `map grains`. Equal pools go by the listed square's y, and then its x.
- `results` shows the last 20 rounds, and the first 20 of each one's winners by name.
- There's room for 10,000 players. After that, a newcomer replaces someone who holds no ground, has no opening seed waiting and hasn't dropped or set a seed for 7,200 ticks, counting breaks, or else is refused. Ground in a finished flask counts until the break ends. Fewest wins goes first, then the lowest score, then the earliest to join.
- A replaced player's name stays in `results`, but their wins are gone. If still connected they can look, and have to join again to play.
- One address may try 100 joins an hour, and ask 100 questions a second, with bursts of 300. Each repeat of a watch is a question. One that's over the limit is refused, and the watch goes on.
- Every well-formed `drop` from a connection that has joined or resumed counts toward its address's 3,000 an hour, whatever the game would answer. One that's over the limit is refused at once and isn't counted. It doesn't put off lapsing, or close the connection.
- A join or a drop counts for an hour, and for up to a minute more.
- A seed that falls and doesn't take wasn't refused, so it does put off lapsing.
- With the least memory that it starts with, the server takes about 100 connections, and never fewer. It takes one more for each further 315 KB. It needs the file descriptors for them too, and tells the rest that it's full. An Internet address may hold half of them, and a local one all.
- Each limit on an address keeps its own count for ten addresses to each connection that the memory allows, and 100,000 at most. Further addresses share counts, so they may be refused early.
- A connection is closed after a wrong key, a line of over 256 bytes, a minute of silence partway through a line, or 30 minutes of silence without a watch. A typo doesn't close it.
