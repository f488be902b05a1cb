# Notes

## Rules that must always hold
1. Any trial that I replay alone has exactly the same dice and result as it had in the big run.
2. The outcome counts and the stopped rolls add up to the number of trials that I asked for.
3. A roll that was stopped, by the loop limit or anything else, is counted separately. It never passes for an outcome or a success.
4. A harder difficulty never gets an easier target.
5. The target that I'm given is the closest to the rate that I asked for.
6. The chance beside a target, whether I was given it or named it, is the share of all trials that really met it.
7. The dice are fair, and one trial says nothing about the next.
8. Whatever I write, the command ends, with odds or with a message that points at my mistake.
9. An `and` or `or` with a pool or plain numbers for a side never gives me odds, only a message that points at it. The same goes for a range or a leading `-` that README.md says is refused.
10. `max` picks exactly the dice that show their sides or more, in the big run and in a replay alike.
11. Every number in a row is exactly what I get by running the procedure alone, with that row's values written in.
12. A `--for` name is never refused as unread if some roll could read its value.
13. An attempt that's thrown away is never counted as a trial or an outcome, and no name keeps a value from it.

## Other rules

### Dice and the notation
- The seed is 1 unless one is given, so the same command always prints the same. A replay needs the same procedure, `--for` values, seed and limits as its run.
- A face's chance is within 1 in 4 billion of exactly fair.
- A count below zero means none, for dice, for `highest` and `lowest`, and for `repeat`.
- `highest` and `lowest` choose the earlier of equal dice, which only matters when their sides differ.
- Within one `compound`, each new roll is tested on its own face. A later change sees the die's total.
- The number in a change, as in `explode >= (d4)`, is worked out once. `and` and `or` don't roll their right side if the left settles it.
- A name lasts until the end of the block where it's first set.

### Stopped rolls
- A pass is one time through the block of a `while` or a `repeat`, one `restart`, or one round of `explode`, `compound` or `reroll … repeatedly`, however many dice it rolls. A trial may use exactly the loop limit, and the passes of its thrown-away attempts stay spent. So `if d20 < 20 { restart }; d6` has about 0.6% of its rolls stopped.
- A roll is also stopped, and counted by its cause, if it divides by zero, needs a number beyond 32 bits, or works out a die with fewer than 1 or more than 100,000 sides.
- A stop in any attempt ends the whole trial, even if that attempt would have been thrown away. A roll that has no pass left for a `restart` shows that line last.

### The report
- Of two middle rolls, the median is the lower. Of two targets that are equally close to a rate, the easier is chosen.
- In rounding to a hundredth, a tie goes away from zero, and a mean that rounds to zero has no sign. A chance that would only round to none or all is shown as <0.01% or >99.99%.
- If there are more outcomes than `--rows`, the rarest 0.1% at each end share a row, and the rest are grouped evenly if they still don't fit. A grouped row's "At least" is for its lowest result, and its "At most" for its highest. Targets are always found from the exact counts.
- The causes of stopped rolls are listed in the order of their first trials. The usual report says once, under its last table of targets, how much they could have added. If no roll finished, it has no table of targets, wanted or named.
- Two examples with the same result are shown once, so there can be fewer than `--examples`. An example shows at most 20 lines, and `--replay` shows them all.

### `--for` and its table
- A number in a LIST may have a `+`, and spaces around it. It's shown without them.
- A value that's repeated in a `--for` gets another row, as a repeated `--want` gets another line or column.
- Where a name first appears is judged in the procedure as I wrote it, before any default is replaced. `pool hero = 3d6` isn't a default, so with `--for hero=…` it's a mistake.
- A mistake in a default that `--for` replaces, as in `hero = 3 +` or `crit = d20 == 19 or 20`, is still reported. But the replaced side may use names that have no value, as numbers or as dice, so `hero = 5 * level` and `hero = size(dice)` run with `--for hero=10`. A name that holds a total there, even from another `--for`, can't be used as dice.
- In a table of several rows, `Stopped` has all causes together, and is there only if some row has stopped rolls. A row where no roll finished has `-` for its mean, median and wanted rates, and 0.00% for its targets. `--rows` and `--examples` don't affect the table.

### Mistakes and wrong options
- The exit code is 1 for a mistake in the procedure, 2 for a wrong option or an unreadable file, and 3 if the report was lost. A closed pipe gives 141. Stopped rolls aren't an error.
- These are refused as wrong options, before any rolling: a malformed or empty list, a falling range, too many rows or targets, `--replay` with several rows, and a name that's given twice or isn't legal.
- A `--for` name that appears nowhere outside comments is one that's never read, so a mistake in the procedure comes ahead of it. `skill d10` with `--for skil=1..5` exits with 1, and says that `skill` has no value.
- A procedure such as `-d6` looks like an option, so it has to follow `--`.
- A procedure that could reach its end without a result or a `restart` is refused, and so is one that's nested about 100 deep. One that can only ever restart isn't refused, and all its rolls are stopped.
- `keep 3` and `drop 1` are refused, since they could mean a count or a face.
- A mistake is refused even in a branch that's never reached, and with `--replay`. A range's caret is under its first number.
- A `-` begins a line after a line break if no `;` comes between that break and the `-`. So a `;` at the end of the line above doesn't excuse it, but `; -x` runs. After a bare value, as in `2d6` with `- 1` on the next line, the mistake is that the value isn't used.
