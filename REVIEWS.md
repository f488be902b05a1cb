# Reviews

## 2027-01-08, at 7a87168

One small bug, and no wrong count, target or replay. Times are for a million trials, on four cores with AVX-512.

### What was tried
- A separate model in Python agreed with the built program on 6,617 generated procedures, about half of which had rolls that finished. They had pools, loops, `restart`, overflow, tight limits and `--under`. It compared the rows, mean, median, targets, stopped rolls, and which trials were the examples. It also agreed on 400 tables with two `--for` names.
- 6,000 damaged or cut-off procedures each gave odds, a caret or a refused option, and none panicked.
- By hand: odd text and options, deep nesting, unreadable files, lost output, piping the report back in, the examples' explanations, one to four cores, a billion pairs of dice for fairness, 20 million outcomes, and a table of 1,000 rows. AVX2 wasn't tried.

### Bug
**A replaced default can't use a name with no value as a pool.** This is minor, since it gives a refusal and no wrong odds.
- Input: `odds 'hero = dice keep highest 3; hero + d6' --for hero=10`. `hero = size(dice)` does the same.
- Right answer: the odds of 10 + d6, from 11 to 16. NOTES.md says that "the replaced side may use names that have no value", and `hero = dice + 3` does run.
- What it did: exit 1, with "this name holds only a total. To keep its dice, declare it with `pool`" under `dice`, which holds nothing.

### For the owner to decide
These follow README.md and NOTES.md, or could be deliberate, but could hurt a user. The first five give misleading odds with no warning.
1. **Should `--for` be refused when its value is never read?** `odds 'won = 0; repeat 3 { hero = 30; won = won + (hero > 8d6) }; won' --for hero=10,20,40` gives three rows with mean 1.86, because the line in the block overwrites the value. With 10 written in that line, the mean is 0.00. A misspelled name is refused, though it would do just the same.
2. **Should `1,000` be refused inside `min` and `max`, as it is elsewhere?** `gold = 2d6 * 100; min(gold, 1,000)` is always 0, being the least of gold, 1 and 000. With `1000`, the mean is 689.00. The report itself writes numbers with commas, and README.md shows only `min(a, b)`.
3. **Should a line that can never run be a mistake?** `result 2d6` with `- 1` on the next line has mean 7.00, and the `- 1` is ignored. `damage = 2d6` with that same next line is always -1. A `+ 1` there is refused.
4. **Should arithmetic after a change's number need brackets?** `5d10 count >= 8 - 2` takes 2 from the count, for a mean of -0.50, where `count >= (8 - 2)` has 2.50. `4d6 keep highest n + 1` is read in the same way.
5. **Is the gap that README.md names in `and` and `or` still acceptable?** `roll = d20; top = 20; roll == 19 or top` succeeds 100.00% of the time, where 10% was meant.
6. **Should the report say that stopped rolls skew the mean and the median?** This bears on NOTES.md's open question, since attempts share the loop limit, and long ones are stopped most. `x = 0; while d20 > 1 { x = x + 1 }; if x < 40 { restart }; x` gives mean 53.27 and median 50, and with `--loop-limit 100000`, 59.04 and 53. It does show 61.67% stopped, but explains their effect only on the targets.
7. **Should a target that nobody can meet be offered when it's closest?** `odds 'd20 + 5 >= 14' --want 5` gives "1 or more", at 60.07%. NOTES.md rules out the closer 0%.
8. **Are these two slow cases acceptable?**
   - `if d1000 > 1 { restart }; t = 0; repeat 1000 { t = t + 4d6 keep lowest 3 }; t`, with `--loop-limit 100000`, takes 48 s. Beginning it with `while d1000 > 1 {}` takes 1.2 s. README.md warns of "over ten times", for 1 attempt in 100.
   - `purse = 1; bets = 0; while purse > 0 { purse = purse + 2 * d2 - 3; bets = bets + 1 }; bets + 2d6 keep lowest`, with `--loop-limit 1000000`, takes 49 s. Rolling the last two dice before the loop takes 9 s. README.md says that "a long fight holds nobody up", with no exception.

## 2027-01-08, second review, at 7262b88

The code is as it was for the review above, so that one's bug and questions still stand. This one found one slow case, and no wrong count, target or replay. Times are as above.

### What was tried
- **AVX2.** slow/avx2.sh passes. The AVX2 build on one core printed the same as the AVX-512 build on four, for 13,381 newly generated procedures, of which 9,667 had rolls that finished. They had up to 300 dice in a roll, pools kept across loops, `restart`, random 64-bit seeds, and limits of up to 1,000. All 3.1 million of their examples replayed as counted, and so did the trial that was named for each cause of stopped rolls.
- **Runs of 9 to 20 billion trials,** whose trial numbers pass 32 bits: rare examples and stopped rolls, a mean near 2,147,483,647, and the two builds against each other. Also the fairness of a d100000, of three dice together, and of dice late in a trial, at 2 billion trials each.
- **Time and memory,** on about 40 procedures with pools that grow, shrink or explode, and with results that share their low bits. README.md's times for its first example, the volley and the fight held, with and without AVX-512.
- **By hand:** the deepest blocks around the deepest brackets, 20,000 `else if`s, UTF-16 and other line endings, links, slow and non-blocking pipes, closed streams, the largest options, and how outcomes are grouped.

### Bug
**`matches` on a pool that grows in a loop can take minutes.** The odds are right, and it takes a large die and a pool of over 100 dice.
- Input: `odds 'pool p = 0d6; while matches(p) < 4 { p = p with d365 }; size(p)' --loop-limit 1000`, which asks how many people it takes for four to share a birthday.
- Right answer: a mean of about 187, in seconds. A plain C loop that recounts the whole pool on every pass takes 34 s on one core. And `odds` grows pools of the same mean size in 3.7 s, if the condition is `p < 34200`.
- What it did: took 210 s on four cores, printing nothing until the end. Three of a kind took 55 s, and five of a kind on a d100 took 35 s. README.md gives no warning about `matches`.

### For the owner to decide
The numbers go on from the list above. The first two give misleading odds with no warning.

9. **Should a range of faces, written as rulebooks write it, be refused?** `roll = d20; roll == 19-20` succeeds 0.00% of the time, where 10% was meant. `2d6 reroll 1-2` has a believable mean of 5.84, where `reroll <= 2` has 8.34. Both are read as subtraction. The second is a likely way to meet question 4, but brackets after a change wouldn't catch the first.
10. **Should `1,000` be refused in a LIST too?** This goes with question 2. `odds 'd6 + g' --for g=1,000` gives rows for 1 and 0, though the table does show those values.
11. **Should one far-off result flatten the table of outcomes?** `if d100 == 1 { result 10000 }; 10d20` gets 3 of the 50 rows allowed, and one of them, "50 to 180", holds 98.91% of the rolls. That follows NOTES.md, which groups evenly by value, but the spread can't be seen without raising `--rows`.
12. **Should `--replay` of a very long roll be held in memory?** `odds 'while 1 { x = 40d6 }' --loop-limit 1000000 --replay 1` takes 1.3 GB to print 300 MB. The report suggests a replay for any stopped roll, and README.md's figures for memory don't mention replays.
13. **Should `while 1 == 1` count as endless, as `while 1` does?** `hp = 10; while 1 == 1 { hp = hp - d6; if hp <= 0 { result hp } }` is refused with "a roll could get here without a `result`", which no roll could.
