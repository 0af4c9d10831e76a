# Notes

## Open questions
SPEC.md is a short brief, so these were decided without its owner.

- **Does a game ever end?** Here it doesn't. The flask and the scores last until the server stops, and nothing is saved.
- **Who gets a square when growth arrives at exactly the same instant?** The side that it came from decides, and the favored side turns with each tick. Seeds that land on one square in one tick all bounce off, and cost nothing.
- **What makes a pool trapped, and does it score?** It's liquid with no path to the glass. It counts as a player's territory if all the solid around it is theirs.

## Rules that must always hold
1. A crystal grows only into liquid that adjoins it and is cool enough.
2. My solid ground never becomes someone else's without melting first.
3. A contested square goes to the growth that arrives first, whoever connected or typed first.
4. Melting absorbs exactly the heat that solidifying released, and no heat comes or goes except by the burner and the bath.
5. Each tick I score the territory that I hold, and no square scores for two players.
6. I pay for a seed only if it takes, and nobody else can spend my seeds.
