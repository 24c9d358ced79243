# clusters

A Stet package that divides weighted points into groups by k-means, so that a few typical points can stand for thousands. It keeps each group within size limits, and compares group counts by silhouette. It can measure records in their own units, place newcomers in the groups later, and divide again from last time's centers.

Add it to your project with `stet add PATH/TO/THIS/FOLDER local/clusters`, and then:

```stet
import local/clusters { Options, Points }
import random

fn main() {
  points = Points.weighted(
    [[0.0, 0.0], [0.0, 1.0], [9.0, 0.0], [9.0, 1.0], [5.0, 8.0], [5.0, 9.0]],
    [1.0, 3.0, 1.0, 1.0, 2.0, 2.0],
  )

  var rng = random.new(7)
  best = clusters.compare(points, 2, 5, edit rng, Options { max_size: 4 }).recommended
  Console.print("{best.count()} groups, scoring {best.average_silhouette.to_fixed(2)}")
  Console.print("{best.grouping.memberships}")
  Console.print("{best.grouping.centers}")
}
```
```text
3 groups, scoring 0.89
[1, 1, 2, 2, 0, 0]
[[5, 8.5], [0, 0.75], [9, 0.5]]
```
demo/main.stet is a longer example, which segments a shop's customers.

## Calls
| Call | What it gives |
|-|-|
| `Points.new(vectors)` | Points that all weigh the same. |
| `Points.weighted(vectors, weights)` | Points with weights, which may be 0 but not all 0. |
| `compare(points, fewest, most, edit rng, options)` | A `Trial` in `tried` for each count in the range that the size limits allow, and the `recommended` one. |
| `divide(points, count, edit rng, options)` | A `Grouping` for one count, without the cost of silhouettes. |
| `place(summary, newcomers, weights)` | A `Placement` of a batch of vectors in an earlier grouping's groups. The weights may be left out. |
| `Summary.new(centers, sizes, spreads, importances, max_size)` | A summary, rebuilt from its numbers. |

A `Grouping` has each point's group in `memberships`, each group's `centers` and `sizes`, and a `summary` to keep. A `Trial` has a `grouping`, each point's score in `silhouettes`, and their weighted `average_silhouette`, to 12 decimal places. A silhouette runs from -1, for a point that's closer to another group, to 1 for one that's plainly in the right one. Only the ratios of the weights enter it, so **a point of weight 3 doesn't score as three copies of it would.** Copies would count each other as neighbors at no distance.

Each call fails with a `Problem` if its input is malformed or too extreme to measure, no count is possible, or a batch has too few seats. Like any k-means, this finds good groups, and not always the best.

| Option | Default | Meaning |
|-|-|-|
| `min_size`, `max_size` | 1, and no limit | The fewest and the most points in a group, whatever they weigh. |
| `attempts` | 10 | How many sets of starting centers to try for each count. The tightest result is kept. |
| `max_rounds` | 1000 | How many times an attempt may reassign the points. If that runs out, the grouping's `has_settled` is false. |
| `standardize` | false | Whether each axis's spread is its weighted standard deviation over the points, dividing by the total weight. Otherwise every spread is 1. |
| `importances` | 1 for each axis | How much each axis matters, as in `importances: [1.0, 2.0]`. They have to be finite and not negative, and not all 0. |
| `starting_centers` | none | A center for each group to start from, in your own units. There's then one attempt. `compare` refuses them. |

## Records in their own units
Distance is Euclidean, and a difference along an axis counts as difference × importance ÷ spread, in silhouettes too. So if your axes have different units, such as age and income, pass `Options { standardize: true }`, or the one with the biggest numbers drowns the rest. An axis whose importance or spread is 0 counts for nothing. Centers are always weighted means in your own units, on every axis.

**One wild value inflates a spread,** and the ordinary differences along that axis then count for next to nothing. Mend or remove such values first, or give those points a weight of 0.

## Placing newcomers
Dividing afresh would move many of the old points, so keep a grouping's `summary` and place each new batch in that.

```stet
import local/clusters { Options, Points, Summary }
import random

fn main() {
  // Ages and incomes.
  customers = Points.new([[20.0, 33e3], [20.0, 67e3], [60.0, 33e3], [60.0, 67e3]])
  var rng = random.new(7)
  options = Options { standardize: true, importances: [2.0, 1.0], max_size: 3 }
  kept = clusters.divide(customers, 2, edit rng, options).summary

  // A later run rebuilds it from the numbers that were stored, here with a higher limit.
  summary = Summary.new(kept.centers, kept.sizes, kept.spreads, kept.importances, 4)
  placed = clusters.place(summary, [[30.0, 50e3], [25.0, 50e3], [35.0, 50e3]])
  Console.print("{placed.memberships} at {placed.distances}, making {placed.summary.sizes}")
}
```
```text
[1, 1, 0] at [1, 0.5, 2.5], making [3, 4]
```
A `Summary` has the `centers`, `sizes`, `spreads`, `importances` and `max_size`, which is `Int.max_value()` if there's no limit. `Summary.new` refuses one with no groups, lengths that disagree, a number that isn't finite, a negative spread, bad importances, or a size below 1 or above the limit.

A `Placement` has each newcomer's group in `memberships`, its measured distance from that group's center in `distances`, and the `summary` with its new sizes, ready for the next batch. Nothing else in the summary changes, and no random numbers are drawn.
- Each newcomer goes to its nearest center, and a tie to the lower group, if that leaves every group within the limit.
- Otherwise the batch takes the free seats at the least sum of weight × squared distance. Of equally cheap ways, it takes the one that suits the first newcomers best. Weightless ones then share the seats that are left. Earlier members never move.
- With too few seats, the whole batch is refused as `:too_few_seats(free)`. A malformed newcomer's `Problem` gives its position, from 0. A batch may be empty, or all weightless.

## Refreshing a division
Placing never moves a center, so now and then you'll want to divide again. Start from the summary's centers, and the groups keep their numbers and most of their members.

```stet
import local/clusters { Options, Points }
import random

fn main() {
  var rng = random.new(7)
  var places: List<List<F64>> = [[0.0, 0.0], [0.0, 1.0], [9.0, 0.0], [9.0, 1.0]]
  before = clusters.divide(Points.new(places), 2, edit rng)
  Console.print("{before.memberships} around {before.centers}")

  // Later there are more places, and the summary is all that was kept.
  places.extend([[3.0, 2.0], [12.0, 5.0]])
  options = Options { starting_centers: before.summary.centers }
  after = clusters.divide(Points.new(places), 2, edit rng, options)
  Console.print("{after.memberships} around {after.centers}")
}
```
```text
[1, 1, 0, 0] around [[9, 0.5], [0, 0.5]]
[1, 1, 0, 0, 1, 0] around [[10, 2], [1, 1]]
```
The centers may also be written by hand. **Pass your other options again,** since the centers don't bring the summary's limit or measure with them.
- Group 0 starts at the first center, group 1 at the second, and so on. A point that's equally near two goes to the lower group. Then the rounds go on as usual, within the size limits, and the centers move to their groups' means.
- There's one attempt, whatever `attempts` says, and the answer doesn't depend on the random numbers. Tighter groups may exist.
- Standardizing and importances apply to the centers too, and spreads come from the points alone.
- The same points and options, from a settled grouping's own centers, give the same groups under the same numbers, apart from ties and rounding.
- Too few or too many centers are refused as `:wrong_center_count`. One with the wrong number of coordinates is `:wrong_center_length(group)`, and one that isn't finite is `:bad_center(group)`, counting from 0. `compare` refuses any as `:centers_in_comparison`.

## Numbers that are too extreme
Points are refused as `:too_large` if one coordinate is over 1e120, and also over 1e250 times another that isn't 0. These are refused as `:too_extreme`, where a measured coordinate is coordinate × importance ÷ spread:

| When | What's refused |
|-|-|
| Standardizing | A spread that isn't 0, but is under 2.2e-308 or rounds to infinity. |
| Standardizing, or with importances other than 1 | A weight that isn't 0, but is under about 1e-308 of the largest. Or two points that differ only in faint coordinates, once each axis's range is slid to touch 0. |
| With starting centers | A weight that isn't 0, but is under about 1e-308 of the largest. Two points, or two centers, that differ only in coordinates that are faint beside the largest of either. Or a center with a measured coordinate that's over 1e12 times the points' widest range, and over 100 times any of theirs on that axis, unless the points are all at one spot. |
| Placing | Two centers that differ only in measured coordinates under about 1e-250 of the largest, newcomers' included. Or a newcomer whose distance from its center, or difference on an axis that counts, is over 1.8e308. |
| Placing, if the nearest centers break the limit | A weight that isn't 0, but is under about 1e-350 of the largest. Or a newcomer whose costs in two groups differ by under about 1e-590 of the largest weight × the largest measured coordinate squared. |

**A faint coordinate** is a measured one that's under about 1e-250 of the largest, or under 1e-256 ÷ √r of it, where r is the least weight but 0, divided by the largest. So the weights only matter if r is under 1e-12. With weights of 1 and 1e300, the limit is 1e-106, and the points 0, 1 and 1e150 are refused.

A starting center that's far away, but not refused, may take any of the points whose costs there are equal to about 16 digits.

With neither a measuring option nor starting centers, dividing doesn't refuse such numbers. Distances below about 1e-270 of the largest coordinate, and weights below about 1e-308 of the largest, may then count as 0, and so may less extreme ones that come together. Refreshing that grouping is refused, even from its own centers.

## How it works, and how fast
Unless you give them, the starting centers are spread out by greedy k-means++. If the nearest centers would break a size limit, a minimum-cost flow finds the cheapest assignment that doesn't. Of several that are equally cheap, it takes the one that suits the first points best. Silhouettes are exact, so their time grows with the square of the number of points.

core/plain/ has a short, slow version of all that, which defines the answers. The package gives the same ones, bit for bit. It works from estimates with bounds on their error, and does a step exactly whenever it's too close to call.

| Step | Shortcut | In core/ |
|-|-|-|
| Attempts | They all run at once, on every core. | kmeans, attempt |
| Starting centers | A candidate visits only the points that it could come closer to. | seeding, gaps, lottery |
| Nearest centers | Neighboring points are checked together, against the few centers that could win, and only once those have moved enough. | layout, rivals, nearest |
| Means | Running sums take in only the points that moved. Those of whole numbers are exact, which settles ties. | tally, whole_sums |
| Size limits | Each group has a price that lasts between rounds, so the flow moves few points. | market, forecast, flow, exchange |
| Lopsided data | When the centers have jumped, prices are found afresh from ever larger samples. | appraisal |
| Ties | Only the points that are tied, or nearly so, go to the exact solver, which starts from where they are. | choices, polish, balance, ties |
| Many points at one spot | If they weigh the same, the flow moves them in bulk. | exchange, flow |
| Weightless points | They fill whichever groups lack points, and get their best seats as an attempt ends. | fillers, attempt |
| Wild values that weigh 0 | They're measured exactly, and left out of the estimates for the other points. | strays |
| Outliers | A group that one has dragged far away is scored and priced apart from the rest. | remote, rivals |
| Newcomers | The exact solver starts from the prices that suit a quarter of the batch. | seating |
| Your own starting centers | If the nearest ones break a limit, prices leave only the close calls to the exact solver. | opening |
| Silhouettes | A point is measured only against its own group and those that could be next closest. | silhouette, outline, distance_sums |

bench/main.stet runs these jobs, with the default attempts, on unevenly weighted points in overlapping clumps. The times are from a shared machine with AVX-512, and were up to twice as long when it was busy. The memory is the whole program's peak. Set `STET_CORES` to use fewer cores.

| Job | Time on 4 cores | Memory |
|-|-|-|
| Compare 2 to 12 groups of 30,000 points in 8 dimensions | 0.5 s | 15 MB |
| Compare 4 to 10 groups of 20,000 such points, with 1,000 to 6,000 in each | 0.2 s | 11 MB |
| Divide 100,000 points in 3 dimensions into 64 groups | 0.08 s | 17 MB |
| Divide 10,000 points in 2 dimensions into 50 groups of 180 to 220 | 0.045 s | 7 MB |

It also divides a town's 10,000 places (bench/town.stet) into 50 groups of 180 to 220, with the blemishes that real lists have:

| The town's data | Time on 4 cores |
|-|-|
| Clean | 0.06 s |
| One place weighs 0 | 0.06 s |
| Every tenth place weighs 0 | 0.07 s |
| Equal weights, and every 20th place is a repeat | 0.09 s |
| One place is 10,000 town-widths away | 0.10 s |
| Equal weights, and whole coordinates | 0.07 s |
| 100,000 places in 64 groups of 1,400 to 1,700 | 0.65 s |
| The same, and one weighs 0 | 0.7 s |

bench/awkward.stet has data that's lopsided, crowded or full of ties. Unless a row says otherwise, it's those 100,000 places, with those limits.

| The data | Time on 4 cores |
|-|-|
| 100,000 amounts with a long tail, in 20 groups of at least 1% | 0.6 s |
| 300,000 such amounts | 2.5 s |
| Every 7th place is in a second town, 100 widths away | 2.1 s |
| Every 50th place has 999,999 for a coordinate | 1.8 s |
| Equal weights, and every 10th place is at one spot | 2.5 s |
| Equal weights, and half of the town's 10,000 places are at one spot | 0.25 s |
| One place weighs 0 and has 999,999,999,999 for a coordinate, standardized or not | 0.7 s |
| The same with no limits, or with 1e30 and no limits | 0.09 s |
| The whole numbers from 1 to 100,000, in 20 groups with no limits | 0.07 s |
| The same, in groups of 4,500 to 5,500 | 0.14 s |

Measuring moves a copy of the points once, and adds little time. bench/newcomers.stet places 100,000 newcomers in 64 groups, where they fill every seat:

| The batch | Time on 4 cores |
|-|-|
| Spread like the town, crowded in one corner, weightless, or with whole coordinates | 0.5 s |
| In 50 dimensions | 0.9 s |
| Weights from 1e-100 to 1e-20 | 1.2 s |
| All at one spot | 2.5 s |

bench/refresh.stet divides 100,000 places into 64 groups of 1,400 to 1,700, from the centers of the first 95,000. That takes 0.09 s, or 0.15 s if every tenth place weighs 0.

Some data defeats the shortcuts:
- **Poor starting centers, with size limits,** take longer. For those 100,000 places, it's 0.2 to 0.8 s if they're all in one corner, at one spot or ten city-widths away.
- **Sharing out seats among newcomers** takes about 40 bytes for each pair of a newcomer and a group, or 60 if most are tied. Those 100,000 take up to 6 s if the 64 groups have only two different centers. The time grows with the square of the groups or faster, so 10,000 newcomers who fill 1,000 groups take half a minute. If the nearest centers fit, a million newcomers in 64 groups take 0.15 s.
- **Size limits cost more with extreme blemishes.** The town takes 0.4 s if an outlier that has weight is 1e7 town-widths away, and 2 s at 1e28. It takes 6 s if a tenth of the weights are under 1e-19 of the largest, but not 0. Such a round can take about 24 bytes for each pair of a point and a group, on each core. The 100,000 places take 12 s if every 50th has 999,999,999 for a coordinate.
- **Points at one spot that have different weights** can't move in bulk. With size limits, the town takes 2.2 s if half of it is at one spot, and the 100,000 places take 6 s if a tenth are.
- **A wild value that keeps its weight** is slow even with no limits, if it's vast. With 1e30, the 100,000 places take 40 s. Give it a weight of 0.
- **Evenly spaced fractions,** such as 0.1, 0.2 and so on, tie as often as whole numbers do, but their sums are rounded. Dividing 100,000 into 20 groups takes 2.6 s, as it does for whole numbers that each weigh 0.1. Use units that make them whole.
- **More groups than distinct points** take about twice as long as usual.
- **Points that are far from 0,** by about 1e12 times the width of a group, take 50 times as long or more. Subtract a common offset first.

## What's proved, and what's tested
**Proved,** for every call that finishes without a panic:
- Every point is in exactly one group, no group is empty or outside the size limits, and `sizes` are the true sizes.
- `divide` gives the count that was asked for. `compare` tries every count in its range that the size limits allow, and no other. It lists each once, from the fewest groups to the most.
- The recommended trial is one of those tried. None has a higher `average_silhouette`, or an equal one with fewer groups.
- Each trial has one silhouette for each point, and each center has as many coordinates as the points.
- A grouping's summary has its centers, sizes and upper limit. `Summary.new` refuses just what's listed under "Placing newcomers", and keeps other numbers as they are.
- `place` puts every newcomer in exactly one group, and takes no group over its limit. Each size grows by just that group's newcomers, and nothing else in the summary changes.
- `divide` and `compare` refuse a request with no possible count, or with bad importances. `divide` refuses malformed starting centers, and `compare` refuses any.
- `place` refuses a malformed batch. If a well-formed one has too few seats, it's refused with the true number that are free.
- Those three calls refuse nothing else, except as `:too_extreme`. `divide` and `compare` can only do that if you standardize, or give importances or starting centers.

The proofs leave two things to the tests:
- **Whether the groups and numbers are the right ones.** That's which group each point or newcomer gets, and the value of every center, spread, distance, silhouette and average.
- **Which numbers are too extreme,** and which fault is named when a request is malformed. So it isn't proved that ordinary numbers are never refused as too extreme, or that extreme ones always are.

The size limits are proved for every round. The shortcuts and the breaking of ties aren't proved themselves, so a round only keeps their result if its sizes fit. Otherwise it takes the exact solver's, which is proved to fit. A shortcut that named a group that doesn't exist would panic.

**Checked on every call,** which would panic rather than return an answer that broke it:
- Each silhouette and each average is between -1 and 1.

**Only tested:**
- No shortcut changes an answer, so skipping distance checks never changes an assignment. They're compared with core/plain/, on ties, near ties, outliers, extreme weights and distances that underflow.
- The shortcuts' error bounds hold, as described below.
- Centers are their groups' weighted means, and silhouettes match their definition.
- The assignment within size limits is the cheapest one, apart from rounding. It's compared with another solver, and settled groups are searched for any moves that would improve them, however light the points.
- Of equally cheap assignments, the one taken suits the first points best. That's compared with trying every assignment of a few points.
- With size limits, each of the town's blemishes takes at most five times as long as clean data. Lopsided data and a crowded spot take at most ten times as long.
- With size limits or without, a wild value that weighs 0 and runs of whole numbers take at most five times as long as ordinary data. Random mixtures of blemishes take at most ten times as long.
- Ordinary points beside far heavier and more distant ones get the right centers, groups and silhouettes, or are refused, if there's a measuring option or starting centers.
- Spreads and measured distances match their definitions. When standardizing, a power of two on an axis changes no membership or silhouette.
- Newcomers get the groups that the rules for dividing give, ties included. That's compared with core/plain/ on whole numbers, and other batches are searched for cheaper moves. Starting from a sample's prices changes no placement.
- Placing a settled grouping's own points gives each its group back, if it had no size limits.
- Groups start at their starting centers, ties included, and the random numbers change nothing. That's compared with core/plain/, and on whole numbers with its ordinary rounds from the same centers.
- Dividing again from a settled grouping's own centers gives the same grouping.
- Counts that truly tie get the same `average_silhouette`.
- The same input and random numbers give the same groups, on one core or on several.
- Calls finish, and don't panic.

### How the error bounds are tested
A bound that's too tight still gives the right answer on nearly every input, so the bounds have tests of their own. Those try the inputs at which a bound is exact, or a shortcut is only just taken, and work out the worst that each rounding could do (core/rounding.tests). That worst case comes from a copy of the code's arithmetic in the tests, so change the two together.

slow/tighten.py makes 52 cuts to the bounds, one at a time, and the tests catch each:

| Kind of bound | The cut that's caught |
|-|-|
| From geometry, such as how far a center's move can shrink a lead | 1% |
| An allowance for rounding | Mostly to between a half and a tenth, since they're several times the worst case |
| A floor for underflow | Taking it away |

A margin that's worked out rightly, and then shrunk where it's used, takes a deeper cut to notice. A term that another one covers can be lost unnoticed. The floor for underflow in `tolerance_for` (core/market/market.stet) rests on argument alone.
