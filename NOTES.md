# Notes

## Open questions about the spec
- **Is a group's size its number of points, or their weight?** Here it's the number of points. Limits on weight would be bin packing, where even finding out whether they can be met is impractical.
- **Does each group have limits of its own?** Here all groups share one lower and one upper limit, since the number of groups varies and they have no identity beforehand.
- **How do weights enter a silhouette?** Here every mean is weighted: a point's mean distance to the *other* points of its group, its mean distance to each other group, and the average over all points. So only the ratios of weights matter, and a point of weight 3 doesn't score quite as three copies of it would.
- **What if the limits rule out some counts in the range?** Here those aren't tried, and the call only fails if none is left.

## Rules that must always hold
1. Every point belongs to exactly one group.
2. No group is empty, or outside the size limits.
3. Skipping distance checks never changes an assignment.
4. The recommended count has the best average silhouette among those tried, and a tie goes to fewer groups.
5. Each center is the weighted mean of its group, and each silhouette describes the groups that were returned.
6. A request is refused only if it's malformed or can't be met, and every count in the range that can be met is tried.
7. The same points, options and random numbers give the same answer.
