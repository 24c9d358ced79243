# Limits and times
This page says what the package refuses, and what it's slow at. [README.md](README.md) says how to use it.

## Malformed input
Where a `Problem` names a point, a newcomer, a group or an axis, it counts from 0.
- **Points** are refused if there are none, their lengths differ or a coordinate isn't finite. There has to be one weight for each, which is finite and not negative, and they can't all be 0.
- **A batch of newcomers** has the same rules, and its lengths have to match the centers'. But it may be empty, or all weightless.
- **Starting centers** are refused as `:wrong_center_count` if there are too few or too many. One with the wrong number of coordinates is `:wrong_center_length(group)`, and one that isn't finite is `:bad_center(group)`. `compare` refuses any as `:centers_in_comparison`.
- **A summary** is malformed if it has no groups, lengths that disagree, a number that isn't finite, a negative spread, bad importances, or a size below 1 or above the limit. Its `max_size` is `Int.max_value()` if there's no limit.

## Numbers that are too extreme
Points are refused as `:too_large` if one coordinate is over 1e120, and also over 1e250 times another that isn't 0. These are refused as `:too_extreme`, where a measured coordinate is coordinate × importance ÷ spread:

| When | What's refused |
|-|-|
| Standardizing | A spread that isn't 0, but is under 2.2e-308 or rounds to infinity. |
| Standardizing, or with importances other than 1 | A weight that isn't 0, but is under about 1e-308 of the largest. Or two points that differ only in faint coordinates, once each axis's range is slid to touch 0. |
| With starting centers | A weight that isn't 0, but is under about 1e-308 of the largest. Two points, or two centers, that differ only in coordinates that are faint beside the largest of either. Or a center with a measured coordinate that's over 1e12 times the points' widest range, and over 100 times any of theirs on that axis, unless the points are all at one spot. |
| Placing | Two centers that differ only in measured coordinates under about 1e-250 of the largest, newcomers' included. Or a newcomer whose distance from its center, or difference on an axis that counts, is over 1.8e308. |
| Placing, if the nearest centers break the limit | A weight that isn't 0, but is under about 1e-350 of the largest. Or a newcomer whose costs in two groups differ by under about 1e-590 of the largest weight × the largest measured coordinate squared. |

**A faint coordinate** is a measured one that's under about 1e-250 of the largest, or under 1e-256 ÷ √r of it, where r is the least weight but 0, divided by the largest. So the weights only matter if r is under 1e-12. With weights of 1 and 1e300, the limit is 1e-106, and the points 0, 1 and 1e150 are refused.

A starting center that's far away, but not refused, may take any of the points whose costs there are equal to about 16 digits.

With neither a measuring option nor starting centers, dividing doesn't refuse such numbers. Distances below about 1e-270 of the largest coordinate, and weights below about 1e-308 of the largest, may then count as 0, and so may less extreme ones that come together. Refreshing that grouping is refused, even from its own centers.

## How long it takes
These times are from 4 cores of a shared machine with AVX-512, with the default attempts. They were up to twice as long when it was busy. Set `STET_CORES` to use fewer cores. Silhouettes are exact, so the time to compare grows with the square of the number of points.

The first jobs have unevenly weighted points in overlapping clumps, and the memory is the whole program's peak. Measuring moves a copy of the points once, and adds little time.

| Job | Time on 4 cores | Memory |
|-|-|-|
| Compare 2 to 12 groups of 30,000 points in 8 dimensions | 0.5 s | 15 MB |
| Compare 4 to 10 groups of 20,000 such points, with 1,000 to 6,000 in each | 0.2 s | 11 MB |
| Divide 100,000 points in 3 dimensions into 64 groups | 0.08 s | 17 MB |
| Divide 10,000 points in 2 dimensions into 50 groups of 180 to 220 | 0.045 s | 7 MB |

The town (bench/town.stet) has 10,000 places, which are divided into 50 groups of 180 to 220. It can have the blemishes that real lists do:

| The town's data | Time on 4 cores |
|-|-|
| Clean | 0.06 s |
| One place weighs 0 | 0.06 s |
| Every tenth place weighs 0 | 0.07 s |
| Equal weights, and every 20th place is a repeat | 0.09 s |
| One place is 10,000 town-widths away | 0.10 s |
| Equal weights, and whole coordinates | 0.07 s |
| 100,000 places in 64 groups of 1,400 to 1,700 | 0.65 s |
| The same, and one weighs 0 | 0.7 s |

The next data is lopsided, crowded or full of ties. Unless a row says otherwise, it's those 100,000 places, with those limits.

| The data | Time on 4 cores |
|-|-|
| 100,000 amounts with a long tail, in 20 groups of at least 1% | 0.6 s |
| 300,000 such amounts | 2.5 s |
| Every 7th place is in a second town, 100 widths away | 2.1 s |
| Every 50th place has 999,999 for a coordinate | 1.8 s |
| Equal weights, and every 10th place is at one spot | 2.5 s |
| Equal weights, and half of the town's 10,000 places are at one spot | 0.25 s |
| One place weighs 0 and has 999,999,999,999 for a coordinate, standardized or not | 0.7 s |
| The same with no limits, or with 1e30 and no limits | 0.09 s |
| The whole numbers from 1 to 100,000, in 20 groups with no limits | 0.07 s |
| The same, in groups of 4,500 to 5,500 | 0.14 s |

Refreshing those 100,000 places, from the centers of the first 95,000, takes 0.09 s, or 0.15 s if every tenth place weighs 0. Placing 100,000 newcomers in 64 groups takes longer if they fill every seat:

| The batch | Time on 4 cores |
|-|-|
| Spread like the town, crowded in one corner, weightless, or with whole coordinates | 0.5 s |
| In 50 dimensions | 0.9 s |
| Weights from 1e-100 to 1e-20 | 1.2 s |
| All at one spot | 2.5 s |

The tests hold the package to these ratios:
- With size limits, data that has weightless points, repeats, an outlier or whole coordinates takes at most five times as long as clean data. Lopsided data, or many points of equal weight at one spot, takes at most ten times as long.
- With size limits or without, a wild value that weighs 0, or a run of whole numbers, takes at most five times as long as ordinary data. Random mixtures of blemishes take at most ten times as long.

## Data that's slow
- **Weights that fade** are slow with size limits. If place i of the 100,000 weighs exp(-50 u), where u is the fractional part of i √5, they take about two minutes.
- **Many small groups under a limit** are slow to divide. The town takes about 20 s in 1,000 groups of at most 11, and over a minute in 2,500 groups of at most 5.
- **Poor starting centers, with size limits,** take longer. For those 100,000 places, it's 0.2 to 0.8 s if they're all in one corner, at one spot or ten city-widths away.
- **Sharing out seats among newcomers** takes about 40 bytes for each pair of a newcomer and a group, or 60 if most are tied. Those 100,000 take up to 6 s if the 64 groups have only two different centers. The time grows with the square of the groups or faster, so 10,000 newcomers who fill 1,000 groups take half a minute. If the nearest centers fit, a million newcomers in 64 groups take 0.15 s.
- **Size limits cost more with extreme blemishes.** The town takes 0.4 s if an outlier that has weight is 1e7 town-widths away, and 2 s at 1e28. It takes 6 s if a tenth of the weights are under 1e-19 of the largest, but not 0. Such a round can take about 24 bytes for each pair of a point and a group, on each core. The 100,000 places take 12 s if every 50th has 999,999,999 for a coordinate.
- **Points at one spot that have different weights** can't move in bulk. With size limits, the town takes 2.2 s if half of it is at one spot, and the 100,000 places take 6 s if a tenth are.
- **A wild value that keeps its weight** is slow even with no limits, if it's vast. With 1e30, the 100,000 places take 40 s. Give it a weight of 0.
- **Evenly spaced fractions,** such as 0.1, 0.2 and so on, tie as often as whole numbers do, but their sums are rounded. Dividing 100,000 into 20 groups takes 2.6 s, as it does for whole numbers that each weigh 0.1. Use units that make them whole.
- **More groups than distinct points** take about twice as long as usual.
- **Points that are far from 0,** by about 1e12 times the width of a group, take 50 times as long or more. Subtract a common offset first.
