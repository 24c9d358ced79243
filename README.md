# clusters

This Stet package divides points into groups by k-means, so that a few typical points can stand for thousands. The points might be customers, colors or readings, and each can have a weight. It keeps every group within your size limits, and recommends how many groups to use. Later, it can place newcomers in those groups, or divide again from their centers.

## Dividing your points
Add the package to your project with `stet add PATH/TO/THIS/FOLDER local/clusters`. Then save this program as src/main.stet, and run it with `stet run src/main.stet`. It tries from 2 to 5 groups of at most 4 points, and prints the best.

```stet
import local/clusters { Options, Points }
import random

fn main() {
  points = Points.weighted(
    [[0.0, 0.0], [0.0, 1.0], [9.0, 0.0], [9.0, 1.0], [5.0, 8.0], [5.0, 9.0]],
    [1.0, 3.0, 1.0, 1.0, 2.0, 2.0],
  )

  var rng = random.new(7)
  best = clusters.compare(points, 2, 5, edit rng, Options { max_size: 4 }).recommended
  Console.print("{best.count()} groups, scoring {best.average_silhouette.to_fixed(2)}")
  Console.print("{best.grouping.memberships}")
  Console.print("{best.grouping.centers}")
}
```
```text
3 groups, scoring 0.89
[1, 1, 2, 2, 0, 0]
[[5, 8.5], [0, 0.75], [9, 0.5]]
```
The second line gives each point's group, and the third gives each group's center, which is the weighted mean of its points. Like any k-means, this finds good groups, but not always the best. demo/main.stet is a longer example, which segments a shop's customers.

The score is the weighted average of the points' silhouettes, to 12 decimal places. A silhouette runs from -1, for a point that's closer to another group, to 1 for one that's plainly in the right one. Only the ratios of the weights enter it, so a point of weight 3 doesn't score as three copies of it would.

| Call | What it gives |
|-|-|
| `Points.new(vectors)` | Points that all weigh the same. |
| `Points.weighted(vectors, weights)` | Points with weights, which may be 0 but not all 0. |
| `compare(points, fewest, most, edit rng, options)` | A `Trial` in `tried` for each count that the size limits allow, and the `recommended` one. A trial has a `grouping`, its `silhouettes` and their `average_silhouette`. |
| `divide(points, count, edit rng, options)` | A `Grouping` for one count, without the cost of silhouettes. It has `memberships`, `centers`, `sizes` and a `summary` to keep. |
| `place(summary, newcomers, weights)` | A `Placement` of a batch of newcomers in an earlier grouping's groups. The weights may be left out. |
| `Summary.new(centers, sizes, spreads, importances, max_size)` | A summary, rebuilt from its numbers. |

A call fails with a `Problem` if its input is malformed or too extreme to measure, if no count is possible, or if a batch has too few seats.

| Option | Default | Meaning |
|-|-|-|
| `min_size`, `max_size` | 1, and no limit | The fewest and the most points in a group, whatever they weigh. |
| `attempts` | 10 | How many times to pick new centers and divide, for each count. The tightest result is kept. |
| `max_rounds` | 1000 | How many times an attempt may reassign the points. If that runs out, the grouping's `has_settled` is false. |
| `standardize` | false | Whether each axis's spread is its weighted standard deviation over the points, dividing by the total weight. Otherwise every spread is 1. |
| `importances` | 1 for each axis | How much each axis matters, as in `importances: [1.0, 2.0]`. They have to be finite and not negative, and not all 0. |
| `starting_centers` | none | A center for each group to start from, in your own units. There's then one attempt. `compare` refuses them. |

## Records in their own units
If your axes have different units, such as age and income, pass `Options { standardize: true }`. Otherwise the one with the biggest numbers drowns the rest. In every distance, a difference along an axis counts as difference × importance ÷ spread, and an axis whose importance or spread is 0 counts for nothing. Distance is Euclidean, and centers are always in your own units.

## Placing newcomers
Dividing afresh would move many of the old points, so keep a grouping's `summary` and place each new batch in that.

```stet
import local/clusters { Options, Points, Summary }
import random

fn main() {
  // Ages and incomes.
  customers = Points.new([[20.0, 33e3], [20.0, 67e3], [60.0, 33e3], [60.0, 67e3]])
  var rng = random.new(7)
  options = Options { standardize: true, importances: [2.0, 1.0], max_size: 3 }
  kept = clusters.divide(customers, 2, edit rng, options).summary

  // A later run rebuilds it from the numbers that were stored, here with a higher limit.
  summary = Summary.new(kept.centers, kept.sizes, kept.spreads, kept.importances, 4)
  placed = clusters.place(summary, [[30.0, 50e3], [25.0, 50e3], [35.0, 50e3]])
  Console.print("{placed.memberships} at {placed.distances}, making {placed.summary.sizes}")
}
```
```text
[1, 1, 0] at [1, 0.5, 2.5], making [3, 4]
```
A `Placement` has each newcomer's group in `memberships`, its measured distance from that group's center in `distances`, and the `summary` for the next batch. Only the summary's sizes change, and earlier members never move.

Each newcomer goes to its nearest center, if that leaves every group within the limit. Otherwise the batch takes the free seats at the least sum of weight × squared distance. If there are too few seats, the whole batch is refused as `:too_few_seats(free)`.

## Refreshing a division
Placing never moves a center, so now and then you'll want to divide again. Start from the summary's centers, and the groups keep their numbers and most of their members.

```stet
import local/clusters { Options, Points }
import random

fn main() {
  var rng = random.new(7)
  var places: List<List<F64>> = [[0.0, 0.0], [0.0, 1.0], [9.0, 0.0], [9.0, 1.0]]
  before = clusters.divide(Points.new(places), 2, edit rng)
  Console.print("{before.memberships} around {before.centers}")

  // Later there are more places, and the summary is all that was kept.
  places.extend([[3.0, 2.0], [12.0, 5.0]])
  options = Options { starting_centers: before.summary.centers }
  after = clusters.divide(Points.new(places), 2, edit rng, options)
  Console.print("{after.memberships} around {after.centers}")
}
```
```text
[1, 1, 0, 0] around [[9, 0.5], [0, 0.5]]
[1, 1, 0, 0, 1, 0] around [[10, 2], [1, 1]]
```
Pass your other options again, since the centers don't bring the summary's limit or measure with them. You may also write the centers by hand, and group 0 starts at the first of them. There's just one attempt, whatever the random numbers, so tighter groups may exist.

## What to watch for
Most jobs are quick. On 4 cores, 100,000 places divide into 64 groups in about 0.1 s, or 0.7 s with size limits. Comparing takes longer, since its time grows with the square of the number of points. [LIMITS.md](LIMITS.md) gives every limit on the input, and times all the data that's known to be slow. These are the likeliest surprises:
- **Weights that fade are slow with size limits.** If they fall smoothly from 1 to about 1e-22, as old records' might, 100,000 places take about two minutes.
- **Many small groups under a limit are slow to divide.** A town's 10,000 places take about 20 s to divide into 1,000 groups of at most 11.
- **Under a lower limit, a vast outlier's companions are picked by their order.** If 0, 1, 10, 11 and 1e15 are divided into two groups of at least 2, then 11 joins the outlier. If the outlier is 1e20, their distances from it round to the same number, and 0 joins it.
- **Standardizing magnifies rounding noise on an axis that's all but constant.** The points (0, 0.3), (1, 0.1 + 0.2), (10, 0.3) and (11, 0.1 + 0.2) divide by their second axis, since that sum isn't quite 0.3 in floating point. Give such an axis an importance of 0.
- **One wild value inflates a spread,** and the ordinary differences along that axis then count for next to nothing. A vast one is slow, too. Mend or remove such values first, or give those points a weight of 0.

## What's proved, and what's only tested
These are **proved** for every call that finishes without a panic:
- Every point is in exactly one group, no group is empty or outside the size limits, and `sizes` are the true sizes.
- `divide` gives the count that was asked for. `compare` tries every count in its range that the size limits allow, and no other. It lists each once, from the fewest groups to the most.
- The recommended trial is one of those tried. None has a higher `average_silhouette`, or an equal one with fewer groups.
- Each trial has one silhouette for each point, and each center has as many coordinates as the points.
- A grouping's summary has its centers, sizes and upper limit. `Summary.new` refuses just the summaries that LIMITS.md calls malformed, and keeps other numbers as they are.
- `place` puts every newcomer in exactly one group, and takes no group over its limit. Each size grows by just that group's newcomers, and nothing else in the summary changes.
- `divide` and `compare` refuse a request with no possible count, or with bad importances. `divide` refuses malformed starting centers, and `compare` refuses any.
- `place` refuses a malformed batch. If a well-formed one has too few seats, it's refused with the true number that are free.
- Those three calls refuse nothing else, except as `:too_extreme`. `divide` and `compare` can only do that if you standardize, or give importances or starting centers.

One rule is **checked on every call**, which would panic rather than break it: each silhouette and each average is between -1 and 1.

The proofs don't say which group a point gets, or that any center, distance or score has the right value. These are **only tested**:
- Centers are their groups' weighted means. Spreads, distances and silhouettes match their definitions, and counts that truly tie get the same average.
- The assignment within size limits is the cheapest one, apart from rounding, and ties go to the first points. That holds for newcomers too.
- No shortcut changes an answer, so skipping distance checks never changes an assignment. The answers are compared with those of a plain, slow version of the package.
- The same input and random numbers give the same groups, on one core or on several.
- Groups start at their starting centers. A settled grouping's own points get their groups back if they're divided again from its centers, or placed in it when it had no size limits.
- When standardizing, multiplying an axis by a power of two changes no membership or silhouette.
- Ordinary numbers are never refused as too extreme. With a measuring option or starting centers, extreme ones are either refused or answered rightly.
- A refusal names the right fault.
- Calls finish and don't panic, and everyday blemishes in the data slow them no more than LIMITS.md says.

To work on the package itself, start with [core/README.md](core/README.md).
