# clusters

A Stet package that divides weighted points into groups by k-means, so that a few typical points can stand for thousands. It keeps each group within size limits, and compares group counts by silhouette.

Add it to your project with `stet add PATH/TO/THIS/FOLDER local/clusters`, and then:

```stet
import local/clusters { Options, Points }
import random

fn main() {
  points = Points.weighted(
    [[0.0, 0.0], [0.0, 1.0], [9.0, 0.0], [9.0, 1.0], [5.0, 8.0], [5.0, 9.0]],
    [1.0, 3.0, 1.0, 1.0, 2.0, 2.0],
  )

  var rng = random.new(7)
  best = clusters.compare(points, 2, 5, edit rng, Options { max_size: 4 }).recommended
  Console.print("{best.count()} groups, scoring {best.average_silhouette.to_fixed(2)}")
  Console.print("{best.grouping.memberships}")
  Console.print("{best.grouping.centers}")
}
```
```text
3 groups, scoring 0.89
[1, 1, 2, 2, 0, 0]
[[5, 8.5], [0, 0.75], [9, 0.5]]
```
demo/main.stet is a longer example, which segments a shop's customers.

## Calls
| Call | What it gives |
|-|-|
| `Points.new(vectors)` | Points that all weigh the same. |
| `Points.weighted(vectors, weights)` | Points with weights, which may be 0 but not all 0. |
| `compare(points, fewest, most, edit rng, options)` | A `Trial` in `tried` for each count in the range that the size limits allow, and the `recommended` one. |
| `divide(points, count, edit rng, options)` | A `Grouping` for one count, without the cost of silhouettes. |

A `Grouping` has each point's group in `memberships`, and each group's `centers` and `sizes`. A `Trial` has a `grouping`, each point's score in `silhouettes`, and their weighted `average_silhouette`. A silhouette runs from -1, for a point that's closer to another group, to 1 for one that's plainly in the right one.

Each call fails with a `Problem` if its input is malformed or no count is possible. Distance is Euclidean, so put your axes in comparable units first. Like any k-means, this finds good groups, and not always the best.

| Option | Default | Meaning |
|-|-|-|
| `min_size`, `max_size` | 1, and no limit | The fewest and the most points in a group, whatever they weigh. |
| `attempts` | 10 | How many sets of starting centers to try for each count. The tightest result is kept. |
| `max_rounds` | 1000 | How many times an attempt may reassign the points. If that runs out, the grouping's `has_settled` is false. |

## How it works, and how fast
The starting centers are spread out by greedy k-means++. Each round skips the points whose nearest center can't have changed (Hamerly's bounds). If the nearest centers would break a size limit, a minimum-cost flow finds the cheapest assignment that doesn't. Such a round checks every distance, and takes about 16 bytes for each pair of a point and a group. Silhouettes are exact, so their time grows with the square of the number of points.

These times are on one core, with the default attempts. bench/main.stet measures the first four.

| Job | Time |
|-|-|
| Compare 2 to 10 groups of 10,000 points, in 3 or in 50 dimensions | under 1 s |
| The same in 3 dimensions, with tight size limits | 3 s |
| Divide 10,000 points into 10 groups of equal size | 1.2 s |
| Divide 100,000 points into 16 groups | 5 s |
| Compare 2 to 10 groups of 100,000 points | 24 s |

## What's proved, and what's tested
**Proved,** for every call that returns:
- Every point is in exactly one group, no group is empty or outside the size limits, and `sizes` are the true sizes.
- `divide` gives the count that was asked for, and fails only if that count is impossible. `compare` tries every possible count in its range and no other, and fails only if there's none.
- The recommended trial is one of those tried. None has a higher `average_silhouette`, or an equal one with fewer groups. Working out those scores is only tested.

**Only tested:**
- Skipping distance checks never changes an assignment. It's compared with checking every distance, on ties, near ties and distances that underflow.
- Centers are their groups' weighted means, and silhouettes match their definition. Both are compared with plain versions.
- The assignment within size limits is the cheapest one. It's compared with another solver.
- The same input and random numbers give the same groups.
- Calls finish, and don't panic.

**Checked on every call:** each silhouette and each average is between -1 and 1.
