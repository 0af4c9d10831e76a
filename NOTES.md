# Notes

## Open questions
SPEC.md is a short brief, so these were decided without its owner.

- **Does a game ever end?** Here it doesn't. The flask and the scores last until the server stops, and nothing is saved.
- **Who gets a square when growth arrives at exactly the same instant?** The side that it came from decides, and the favored side turns with each tick. Seeds that land on one square in one tick all bounce off, and cost nothing.
- **What makes a pool trapped, and does it score?** It's liquid with no path to the glass or to the burner's flame, so the burner's wake is nobody's. It counts as a player's territory if all the solid around it is theirs.
- **May one person play under several names?** Nothing stops it but a limit on joins from one address, and each name has its own seeds.
- **Should a seed that melts as it lands be free?** Here it isn't. One that takes at the flame's edge may melt in that same tick, and its player is told that it took, pays for it and scores nothing. It could be refused as too warm instead.
- **Should the whole map show every crystal?** Above a scale of 10, it looks at just a sample of the squares, to keep a map cheap. So in the largest flask, a new crystal may be missing from it for half a minute. `map X Y` shows it at once.

## Rules that must always hold
1. A crystal grows only into liquid that adjoins it and is cool enough.
2. My solid ground never becomes someone else's without melting first.
3. A contested square goes to the growth that arrives first, whoever connected or typed first.
4. Melting absorbs exactly the heat that solidifying released, and no heat comes or goes except by the burner and the bath.
5. Each tick I score the territory that I hold, and no square scores for two players.
6. I pay for a seed only if it takes, and nobody else can spend my seeds.
7. Nothing that others are told depends on my key, unless they give that very key.
8. No square is colder than the bath, and solid melts only when the burner brings it to 110 degrees.
9. Nothing that a player does can make a tick fail.

## Other rules that a player would notice
- Squares adjoin only along an edge, both for growth and for the liquid of a pool.
- A seed lands as a tick begins, so it beats growth that arrives in that tick.
- Growth that has stalled keeps its progress, unless the square that it came from melts.
- A grain lives on after its first square melts, and its arms still point from there. Pieces that the burner has parted are listed as one grain, as is a player's later seed on that square at that angle.
- Melting leaves liquid at 50 to 55 degrees.
- The burner's radius is an eighth of the flask's shorter side, and it moves a square as every other tick begins. So it's shown where it was for the last tick's melting and scores.
- A player may have several connections, but only one seed falling at a time.
- Anyone may look without joining. Commands and names ignore case.
- On a coarse map, a character shows the commonest thing in its squares other than cool liquid. Rivals are drawn by their initial, so two may look alike.
- A list shows the top 20, and `scores` adds your own place.
- There's room for 10,000 players. After that, a newcomer replaces the lowest scorer who holds no ground and hasn't dropped a seed for 7,200 ticks, or else is refused. A replaced player who is still connected can look, and has to join again to play.
- One address may try 100 joins an hour, and ask 100 questions a second, with bursts of 300. Each repeat of a watch is a question. One that's over the limit is refused, and the watch goes on.
- The server takes one connection for each 256 KB of its memory limit, if it has the file descriptors, and tells the rest that it's full. An Internet address may hold half of them, and a local one all.
- A connection is closed after a wrong key, a line of over 256 bytes, a minute of silence partway through a line, or 30 minutes of silence without a watch. A typo doesn't close it.
