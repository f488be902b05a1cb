# Reviews

## 2027-01-08, at 7a87168

One small bug, and no wrong count, target or replay. Times are for a million trials, on four cores with AVX-512.

### What was tried
- A separate model in Python agreed with the built program on 6,617 generated procedures, about half of which had rolls that finished. They had pools, loops, `restart`, overflow, tight limits and `--under`. It compared the rows, mean, median, targets, stopped rolls, and which trials were the examples. It also agreed on 400 tables with two `--for` names.
- 6,000 damaged or cut-off procedures each gave odds, a caret or a refused option, and none panicked.
- By hand: odd text and options, deep nesting, unreadable files, lost output, piping the report back in, the examples' explanations, one to four cores, a billion pairs of dice for fairness, 20 million outcomes, and a table of 1,000 rows. AVX2 wasn't tried.

### Bug
**A replaced default can't use a name with no value as a pool.** This is minor, since it gives a refusal and no wrong odds.
- Input: `odds 'hero = dice keep highest 3; hero + d6' --for hero=10`. `hero = size(dice)` does the same.
- Right answer: the odds of 10 + d6, from 11 to 16. NOTES.md says that "the replaced side may use names that have no value", and `hero = dice + 3` does run.
- What it did: exit 1, with "this name holds only a total. To keep its dice, declare it with `pool`" under `dice`, which holds nothing.

### For the owner to decide
These follow README.md and NOTES.md, or could be deliberate, but could hurt a user. The first five give misleading odds with no warning.
1. **Should `--for` be refused when its value is never read?** `odds 'won = 0; repeat 3 { hero = 30; won = won + (hero > 8d6) }; won' --for hero=10,20,40` gives three rows with mean 1.86, because the line in the block overwrites the value. With 10 written in that line, the mean is 0.00. A misspelled name is refused, though it would do just the same.
2. **Should `1,000` be refused inside `min` and `max`, as it is elsewhere?** `gold = 2d6 * 100; min(gold, 1,000)` is always 0, being the least of gold, 1 and 000. With `1000`, the mean is 689.00. The report itself writes numbers with commas, and README.md shows only `min(a, b)`.
3. **Should a line that can never run be a mistake?** `result 2d6` with `- 1` on the next line has mean 7.00, and the `- 1` is ignored. `damage = 2d6` with that same next line is always -1. A `+ 1` there is refused.
4. **Should arithmetic after a change's number need brackets?** `5d10 count >= 8 - 2` takes 2 from the count, for a mean of -0.50, where `count >= (8 - 2)` has 2.50. `4d6 keep highest n + 1` is read in the same way.
5. **Is the gap that README.md names in `and` and `or` still acceptable?** `roll = d20; top = 20; roll == 19 or top` succeeds 100.00% of the time, where 10% was meant.
6. **Should the report say that stopped rolls skew the mean and the median?** This bears on NOTES.md's open question, since attempts share the loop limit, and long ones are stopped most. `x = 0; while d20 > 1 { x = x + 1 }; if x < 40 { restart }; x` gives mean 53.27 and median 50, and with `--loop-limit 100000`, 59.04 and 53. It does show 61.67% stopped, but explains their effect only on the targets.
7. **Should a target that nobody can meet be offered when it's closest?** `odds 'd20 + 5 >= 14' --want 5` gives "1 or more", at 60.07%. NOTES.md rules out the closer 0%.
8. **Are these two slow cases acceptable?**
   - `if d1000 > 1 { restart }; t = 0; repeat 1000 { t = t + 4d6 keep lowest 3 }; t`, with `--loop-limit 100000`, takes 48 s. Beginning it with `while d1000 > 1 {}` takes 1.2 s. README.md warns of "over ten times", for 1 attempt in 100.
   - `purse = 1; bets = 0; while purse > 0 { purse = purse + 2 * d2 - 3; bets = bets + 1 }; bets + 2d6 keep lowest`, with `--loop-limit 1000000`, takes 49 s. Rolling the last two dice before the loop takes 9 s. README.md says that "a long fight holds nobody up", with no exception.
