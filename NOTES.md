# Notes

## Open questions about the spec
None.

## Rules that must always hold
1. Every point belongs to exactly one group.
2. No group is empty, or outside the size limits.
3. Skipping distance checks never changes an assignment, ties included.
4. The recommended count has the best average silhouette among those tried, and a tie goes to fewer groups.
5. Each center is the weighted mean of its group, and each silhouette describes the groups that were returned.
6. A request is refused only if it's malformed or can't be met, and every count in the range that can be met is tried.
7. The same points, options and random numbers give the same answer, on any number of cores. It's the one that core/plain/ gives, bit for bit.
8. In a settled grouping, no moves within the limits are cheaper for its centers, apart from rounding. Weightless points share the remaining seats at the least sum of squared distances.

## Other rules that a user would notice
- A group's size is its number of points, whatever they weigh, and all groups share one pair of limits.
- Counts that the limits rule out are skipped, and a call only fails if none is left.
- Averages tie when they're equal to 12 decimal places. So a real lead of under 1e-12 may count as a tie, and a true tie can still be split if it's right between two such values.
- Only the ratios of weights enter a silhouette. Every mean is weighted: a point's mean distance to the *other* points of its group, its mean distance to each other group, and the average over all points.
- With size limits, data that has weightless points, repeats, an outlier or whole coordinates should take at most five times as long as clean data. Points that are all very far from 0 may be slow, and README.md times the extreme cases that still are.
- A point scores 0 if it's alone in its group, or if the rest of its group has no weight while it has some. With one group, every point scores 0.
- A point of weight 0 counts toward its group's size, but doesn't pull on its center. If a whole group weighs nothing, its points count equally.
- Under size limits, the points that have weight get the seats that suit them best, which can leave the weightless ones in far groups.
- Of several equally cheap assignments, the one taken suits the first points best: each point that has weight, in order, gets the closest group that it can. So the order of the points decides which of two equal ones is sent away.
- If there are more groups than distinct points, equal points are split among groups that share a center.
- In a settled grouping, a point is away from its nearest center only because of a size limit, or of rounding in the centers.
- If rounding sends the points around a cycle, the grouping counts as settled, even if a move could still improve it.
- A `min_size` below 1 means 1.
- Group numbers mean nothing, and don't match from one count to another.
- A call that succeeds draws one number from the generator. A count's groups are the same from `divide` as from `compare`, whatever the range.
- Points are refused as `:too_large` if one coordinate is over 1e120, and also over 1e250 times another that isn't 0.
- Distances below about 1e-270 of the largest coordinate, and weights below about 1e-308 of the largest weight, lose precision and may count as 0.
