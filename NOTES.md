# Notes

## Open questions about the spec
None.

## Rules that must always hold
1. Every point belongs to exactly one group, and no group is empty or outside the size limits.
2. Every count in the range that can be met is tried. The recommended one has the best average silhouette, and a tie goes to fewer groups.
3. The same points, options and random numbers give the same answer, on any number of cores. It's the one that core/plain/ gives, bit for bit, or for a placement, apart from rounding. So skipping distance checks never changes an assignment or a placement, ties included.
4. Each center is the weighted mean of its group, in the caller's units and on every axis, and each silhouette describes the groups that were returned.
5. In a settled grouping, no moves within the limits are cheaper for its centers, so only a size limit keeps a point from its nearest one. Weightless points share the remaining seats at the least sum of squared distances, which can leave them in far groups. All that is apart from rounding: if rounding sends the points around a cycle, the grouping counts as settled.
6. A request is refused only if it's malformed, can't be met or is too extreme to measure, so ordinary numbers never are. Numbers that are too extreme are refused, and not answered wrongly. The one exception is dividing or comparing with neither a measuring option nor starting centers, where the smallest distances and weights may count as 0. Such a grouping may then be refused even from its own centers.
7. In every distance, a difference along an axis counts as difference × importance ÷ spread. An axis whose importance or spread is 0 counts for nothing, even for weightless points and newcomers. When standardizing, multiplying an axis by a power of two changes no membership or silhouette, short of overflow or underflow.
8. Placing never takes a group over its limit, and changes nothing in a summary but its sizes. It takes the whole batch or none of it, and draws no random numbers.
9. Newcomers go to their nearest centers if the limit allows, with a tie to the lower group. Otherwise they take the free seats at the least sum of weight × squared distance. Ties and weightless newcomers follow the rules for dividing.
10. Starting centers take the place of those that dividing would have picked, and are measured as the points are. Group n starts at center n, and a point that's equally near two goes to the lower group. There's one attempt, whatever the random numbers, and spreads come from the points alone.
11. A settled grouping's own points get their groups back, under the same numbers, apart from ties and rounding. That holds for dividing them again from its centers with the same options. If it had no size limits, it also holds for placing them, in any batches.

## Other rules that a user would notice
- Averages tie when they're equal to 12 decimal places. So a real lead of under 1e-12 may count as a tie, and a true tie can still be split if it's right between two such values.
- Every mean in a silhouette is weighted: a point's mean distance to the *other* points of its group, and its mean distance to each other group.
- A point scores 0 if it's alone in its group, or if the rest of its group has no weight while it has some. With one group, every point scores 0.
- A point of weight 0 doesn't pull on its center. If a whole group weighs nothing, its points count equally.
- Of several equally cheap assignments, the one taken suits the first points best: each point that has weight, in order, gets the closest group that it can. So the order of the points decides which of two equal ones is sent away.
- If there are more groups than distinct points, equal points are split among groups that share a center.
- A `min_size` below 1 means 1.
- Without starting centers, group numbers mean nothing, and don't match from one count to another.
- Dividing or comparing draws one number from the generator if it succeeds, even with starting centers. A count's groups are the same from `divide` as from `compare`, whatever the range.
- Importances that are all 1 give the same answer as none. An empty list of them is refused as too few, unless the points have no coordinates, and then it doesn't count as all 0.
- When dividing, measuring may round a coordinate in its last digit, which can split a tie between different points. It doesn't split the first tie of a point that's halfway between two starting centers.
- A summary gives the spread of every axis, even one whose importance is 0.
- Starting centers may repeat, or lie outside the points. One that's nearest to too few points takes those that cost least to move, as in any round.
- If a request has several faults, comparing refuses starting centers before anything else, even an empty list of them. Dividing refuses an impossible count first, and then malformed centers. Placing refuses a malformed batch before one that has too few seats.
