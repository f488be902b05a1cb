# Notes

## Open questions about the spec
- **Do stopped rolls count in a success rate?** Here every rate is a share of all trials, and a stopped roll is never a success. The report says how much they could have added.
- **May a target be a number that never came up?** Here it may not, so that every target can be met. Asking a d6 for 1% gives 6, at 16.7%, and not an impossible 7.
- **What does the loop limit count?** Here it counts all the passes of one trial together, over every loop and chain reaction, so that loops inside loops can't multiply it.

## Rules that must always hold
1. Any trial that I replay alone has exactly the same dice and result as it had in the big run.
2. The outcome counts and the stopped rolls add up to the number of trials that I asked for.
3. A roll that was stopped, by the loop limit or anything else, is counted separately and never passes for an outcome.
4. A harder difficulty never gets an easier target.
5. The target that I'm given is the closest to the rate that I asked for, and the rate beside it is what was really rolled.
6. The dice are fair, and one trial says nothing about the next.
7. Whatever I write, the command ends, with odds or with a message that points at my mistake.
