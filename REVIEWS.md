# Reviews
Bugs 1 to 5 below have since been fixed. README.md times the data that's still slow. The open question about refreshing extreme numbers is settled: they're refused.

## 2027-01-08, of b0d54f0
Two bugs: one in speed, and one with very extreme numbers. No panic, and no wrong answer on ordinary numbers.

Times are from a built caller on 4 cores, with the default attempts. The town is bench/town.stet's, clean, and "limits" are 1,400 to 1,700.

### What I tried
- 16,000 random divisions and comparisons, with ties, repeats, outliers, weightless points, limits, measuring and starting centers. A separate model in exact fractions checked their means, spreads and silhouettes, and searched for cheaper moves. Each was divided again from its own centers, and only 5 changed, all at ties.
- 9,600 placements, searched for cheaper moves. The small ones, and 9,600 small divisions from starting centers, were compared with trying every assignment. Only 5 differed, all with a mean that a float can't hold exactly.
- 12,000 calls with numbers from 1e-320 to 1.8e308 or with no axes, and a few with the largest and smallest Ints as counts and limits.
- Times for 16 kinds of data at 10,000 and 100,000 points, afresh and refreshed, and for poor starting centers and up to 2,500 groups.

### Bug 1: a wild value with a weight of 0 turns a second into minutes
README.md says to give a point with a wild value a weight of 0.

**Input:** the town, where place 1 weighs 0 and its first coordinate is a stand-in for missing data. Divide it into 64 groups, standardized.

| Place 1's first coordinate | 100,000 places | 100,000, with limits | A million places |
|-|-|-|-|
| As it was | 0.04 s | 0.66 s | 0.72 s |
| 999,999,999 | 2.1 s | 18 s | |
| 999,999,999,999 | 10 s | 46 s | 327 s |
| 1e30 | 31 s | 160 s | |

**Right:** about the first row's times. The point pulls on no center, and for 100,000 places with 999,999,999,999 the centers and everyone else's groups are just the first row's. README.md names no such slowdown without size limits, and with them it says 25 times for a far outlier, where this reaches 240.

It's as slow without standardizing. If the point then keeps its weight, 999,999,999,999 takes only 0.2 s, or 3 s for the million, though 1e30 takes 9 s.

### Bug 2: small weights and small differences together get wrong answers, and no refusal
Rule 14 in NOTES.md says that with a measuring option or starting centers, extreme numbers are refused and not answered wrongly. Here the weights and the differences are each within README.md's limits. Real data is unlikely to go so far. Each call should give the right answer below, or fail as `:too_extreme`.

| Input | Right | What it gave, as settled |
|-|-|-|
| The points 0, 1, 10, 11 and 1e150, weighing 1, 1, 1, 1 and 1e300. Divide into 3, with the importance 2, or from the centers 0, 11 and 1e150. | The centers 0.5, 10.5 and 1e150, which are the means (rule 5) | 0, 10 and 1e150 |
| The same points and weights. Compare 3 to 3, standardized. | Silhouettes of about 0.9 for the first four, as with equal weights | 0 for all, and the same wrong centers |
| The points 10, 2, 1, 0, 1e140 and 1e140, where the last two weigh 1e300 and the rest 1. Divide into 3 with `max_size: 2`, from 0, 10 and 1e140. | Groups 1, 1, 0, 0, 2, 2, which cost 32.5 | Groups 1, 0, 0, 1, 2, 2, which cost 50.5, though a swap is cheaper (rule 8) |

### Known gaps, for the owner to decide
- **Weights that fade, with size limits, take minutes.** Let place i of 100,000 weigh exp(-50 u), where u is the fractional part of i √5, as old records might. Dividing into 64 groups with limits took 210 s, against 0.6 s for the town's own weights. README.md warns of 60 times, which is for 10,000 places.
- **One faint weight stops a refresh** (the open question in NOTES.md). The points 0, 1, 2 and 37.7, weighing 1, 0.6, 0.1 and 1e-310, divide into 2, but are refused from their own centers. A bell curve gives such a weight at about 38 deviations, so a real caller could meet this.
- **A huge outlier's companions are picked by their order.** With `min_size: 2`, dividing 0, 1, 10, 11 and 1e20 into 2 puts 0 with the outlier, and not 11. The rules allow it as rounding, and nothing tells the caller.
- **Standardizing magnifies rounding noise.** The points (0, 0.3), (1, 0.1 + 0.2), (10, 0.3) and (11, 0.1 + 0.2) divide by their second axis, which a user would call constant. That follows the definition, but README.md doesn't warn of it.
- **Many small groups with a limit are slow.** Dividing 10,000 places into 1,000 groups of at most 11 took 8 s, and into 2,500 of at most 5 took 78 s. README.md only warns of this for placing.

## 2027-01-08, a second review, of 5ea8dac
Three more bugs, all in speed, and all on ordinary numbers. No panic, and no wrong answer. The code hasn't changed since the first review, so its two bugs are still open.

Times are from a built caller on 4 cores, with the default attempts. Weights are equal unless they're given. u(i, p) is the fractional part of i √p, where i counts from 1, and the town is bench/town.stet's.

### What I tried
The data was of 20 everyday kinds, such as long-tailed amounts, ratings, one-hot columns, timestamps, grids and distant towns, with five kinds of weights.
- 4,813 divisions and comparisons of 250 to 9,000 points, in up to 200 dimensions and 129 groups, on 1 to 4 cores. All matched a built copy of core/plain/ bit for bit, silhouettes included. Another 28 were too slow for that copy, and weren't compared.
- 1,500 more got the same answers from builds with and without AVX-512.
- 4,186 divisions, each repeated with one thing changed. More attempts or rounds never gave looser groups, and scaling the weights changed nothing. Those without starting centers matched dc431a5, from before the ticket. Refreshing from their own centers changed 6. Placing their own points in a summary that had been through JSON changed 28 of those without limits. Each of those had a tie.
- Times for dividing 10,000 and 100,000 points, with each kind of limit, and a few kinds at a million. Times for comparing, placing and refreshing, and for 768 dimensions and 5,000 groups.

### Bug 3: size limits on lopsided data take minutes
**Input:** amounts with a long tail, such as customers' spending. Point i has the one coordinate 10 ÷ √u(i, 2), so they run from 10 to about 7,400. Divide them into 20 groups, with a `min_size` of 1% of the points.

| Points | With no limit | With the limit | Spread evenly, at 10 u(i, 2), with the limit |
|-|-|-|-|
| 10,000 | 0.01 s | 0.35 s | 0.01 s |
| 100,000 | 0.06 s | 14 s | 0.06 s |
| 300,000 | 0.14 s | **206 s** | 0.21 s |

Log-normal amounts are about as slow. So is the town when part of it is elsewhere. These are 100,000 places with the town's weights, in 64 groups of 1,400 to 1,700:

| Change to the first coordinate | Time |
|-|-|
| None | 1.3 s |
| Add 1,000 for every 7th place | 17 s |
| Add 10,000 for every 7th place, making a second town 100 widths away | **95 s**, or 0.3 s with no limits |
| Set it to 999,999 for every 50th place, as missing data | **288 s** |

**Right:** seconds. Segmenting customers within size limits is the spec's own use, and spending usually has such a tail. README.md warns of neither a long tail nor a second town. Its figure for ten outliers is 7 to 10 times, and these reach 70 to 1,000.

### Bug 4: many points at one spot, with an upper limit, take minutes
**Input:** the town with equal weights, where some places are moved to (0, 0), like addresses that weren't found or customers who bought nothing.

| Places | Groups | At (0, 0) | Time | Clean |
|-|-|-|-|-|
| 10,000 | 50, of 180 to 220 | Every 10th | 1.1 s | 0.08 s |
| 10,000 | 50, of 180 to 220 | Every 2nd | 35 s | 0.08 s |
| 20,000 | 50, of 360 to 440 | Every 2nd | **248 s** | |
| 100,000 | 64, of 1,400 to 1,700 | Every 10th | **207 s** | 1.4 s |

**Right:** at most about 25 times the clean time, which is what README.md gives for the town "if one spot fills several groups". These reach 150 and 430 times, and twice the places take seven times as long. With no limits, the last row takes 0.08 s.

### Bug 5: consecutive whole numbers take 50 times as long, even with no options
**Input:** the points 1, 2, … n, such as serial numbers or one reading's time each second. Divide them into 20 groups.

| n | Point i is at i | Point i is at i + u(i, 2) ÷ 2 |
|-|-|-|
| 100,000 | 5.2 s | 0.11 s |
| 100,000, in groups of 4,500 to 5,500 | 5.4 s | 0.11 s |
| A million | **80 s** | 1.7 s |

**Right:** about the last column's times. NOTES.md says that with size limits, whole coordinates should take at most five times as long, and README.md names no such slowdown. It isn't only a matter of more rounds: with `max_rounds: 100`, where neither settles, the first row takes 0.77 s and 0.03 s. Grids in two dimensions, and a million gray levels, were quick.
