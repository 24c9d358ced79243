# Notes

## Open questions about the spec
- **Is a group's size its number of points, or their weight?** Here it's the number of points. Limits on weight would be bin packing, where even finding out whether they can be met is impractical.
- **Does each group have limits of its own?** Here all groups share one lower and one upper limit, since the number of groups varies and they have no identity beforehand.
- **How do weights enter a silhouette?** Here every mean is weighted: a point's mean distance to the *other* points of its group, its mean distance to each other group, and the average over all points. So only the ratios of weights matter, and a point of weight 3 doesn't score quite as three copies of it would.
- **How close is a tie?** Here each average is rounded to 12 decimal places, and counts tie if those are equal. Otherwise rounding in the sums would break true ties. So a real lead of under 1e-12 may count as a tie, and a true tie can still be split if it's right between two such values.
- **What if the limits rule out some counts in the range?** Here those aren't tried, and the call only fails if none is left.
- **Do size limits have to be fast with ties, outliers or weightless points?** Here they aren't: one weight of 0 takes 100,000 points in 64 nearly equal groups from 2 s to over 2 minutes. Shortcuts could serve those too if they might pick any of several equally cheap assignments, but rules 3 and 7 forbid that.

## Rules that must always hold
1. Every point belongs to exactly one group.
2. No group is empty, or outside the size limits.
3. Skipping distance checks never changes an assignment.
4. The recommended count has the best average silhouette among those tried, and a tie goes to fewer groups.
5. Each center is the weighted mean of its group, and each silhouette describes the groups that were returned.
6. A request is refused only if it's malformed or can't be met, and every count in the range that can be met is tried.
7. The same points, options and random numbers give the same answer, on any number of cores. It's the one that core/plain/ gives, bit for bit.

## Other rules that a user would notice
- A point scores 0 if it's alone in its group, or if the rest of its group has no weight while it has some. With one group, every point scores 0.
- A point of weight 0 counts toward its group's size, but doesn't pull on its center. If a whole group weighs nothing, its points count equally.
- Under size limits, the points that have weight get the seats that suit them best. In a settled grouping, the weightless ones share the rest at the least sum of squared distances, which can still leave them in far groups.
- If there are more groups than distinct points, equal points are split among groups that share a center.
- In a settled grouping, a point is away from its nearest center only because of a size limit, or of rounding in the centers.
- If rounding sends the points around a cycle, the grouping counts as settled, even if a move could still improve it.
- A `min_size` below 1 means 1.
- Group numbers mean nothing, and don't match from one count to another.
- A call that succeeds draws one number from the generator. A count's groups are the same from `divide` as from `compare`, whatever the range.
- Points are refused as `:too_large` if one coordinate is over 1e120, and also over 1e250 times another that isn't 0.
- Distances below about 1e-270 of the largest coordinate, and weights below about 1e-308 of the largest weight, lose precision and may count as 0. When weightless points trade seats, that starts at distances of about 1e-110.
