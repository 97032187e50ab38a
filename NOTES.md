# Notes

## Open questions about the spec
- **How fast does the calendar run?** The spec has weekly turns and a payoff ten years on, which would
  be 520 turns. Here the player works one week of each season, so ten years take 40 turns.
- **How does a game end?** The spec doesn't say. Here the lease runs out after 15 years, or sooner if
  the rent can't be paid, and the score is the cash that's left.
- **Should a game be saved?** The spec doesn't ask for it, so the program touches no files. The same
  seed and the same commands replay a game exactly.

## Rules that must always hold
1. A part is sold only once, whether alone or inside an assembly.
2. Whether a part fits a model never changes during a game.
3. Every request comes from a car that exists in town.
4. A buried wreck can't be stripped until it's uncovered.
5. My notebook never tells me something false, and nobody pays me for a part that doesn't fit.
6. I never get more room, hours or cash than I have, and a command that's refused costs me nothing.
