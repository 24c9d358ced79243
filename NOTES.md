# Notes

## Open questions about the spec
None.

## Rules that must always hold
1. Every point belongs to exactly one group.
2. No group is empty, or outside the size limits.
3. Skipping distance checks never changes an assignment or a placement, ties included.
4. The recommended count has the best average silhouette among those tried, and a tie goes to fewer groups.
5. Each center is the weighted mean of its group, in the caller's units and on every axis, and each silhouette describes the groups that were returned.
6. A request is refused only if it's malformed, can't be met or is too extreme to measure, and every count in the range that can be met is tried.
7. The same points, options and random numbers give the same answer, on any number of cores. It's the one that core/plain/ gives, bit for bit, or for a placement, apart from rounding.
8. In a settled grouping, no moves within the limits are cheaper for its centers, apart from rounding. Weightless points share the remaining seats at the least sum of squared distances.
9. In every distance, a difference along an axis counts as difference × importance ÷ spread. An axis whose importance or spread is 0 counts for nothing, even for weightless points and newcomers.
10. When standardizing, multiplying an axis by a power of two changes no membership or silhouette, short of overflow or underflow.
11. Placing never takes a group over its limit, and changes nothing in a summary but its sizes. It takes the whole batch or none of it, and draws no random numbers.
12. Newcomers go to their nearest centers if the limit allows, with a tie to the lower group. Otherwise they take the free seats at the least sum of weight × squared distance. Ties and weightless newcomers follow the rules for dividing.
13. Placing the points of a settled grouping that had no size limits, in any batches, gives each its own group back, unless another center is as close, apart from rounding.
14. Numbers that are too extreme to measure are refused, and not answered wrongly. The one exception is dividing or comparing with neither a measuring option nor starting centers, which keeps its answers. Ordinary numbers are never refused.
15. Starting centers take the place of those that dividing would have picked, and are measured as the points are. Group n starts at center n, and a point that's equally near two goes to the lower group. There's one attempt, whatever the random numbers, and spreads come from the points alone.
16. Dividing the same points with the same options, from a settled grouping's own centers, gives the same groups under the same numbers, apart from ties and rounding. Rule 14 comes first, so numbers that plain dividing accepted may be refused as too extreme, even from their own centers.

## Other rules that a user would notice
- A group's size is its number of points, whatever they weigh, and all groups share one pair of limits.
- Counts that the limits rule out are skipped, and a call only fails if none is left.
- Averages tie when they're equal to 12 decimal places. So a real lead of under 1e-12 may count as a tie, and a true tie can still be split if it's right between two such values.
- Only the ratios of weights enter a silhouette. Every mean is weighted: a point's mean distance to the *other* points of its group, its mean distance to each other group, and the average over all points.
- With size limits, data that has weightless points, repeats, an outlier or whole coordinates should take at most five times as long as clean data. Lopsided data, or many points of equal weight at one spot, may take ten times as long.
- With size limits or without, a wild value that weighs 0, or consecutive whole numbers, should take at most five times as long as ordinary ones.
- Points that are all very far from 0 may be slow, and README.md times the extreme cases that still are.
- A point scores 0 if it's alone in its group, or if the rest of its group has no weight while it has some. With one group, every point scores 0.
- A point of weight 0 counts toward its group's size, but doesn't pull on its center. If a whole group weighs nothing, its points count equally.
- Under size limits, the points that have weight get the seats that suit them best, which can leave the weightless ones in far groups.
- Of several equally cheap assignments, the one taken suits the first points best: each point that has weight, in order, gets the closest group that it can. So the order of the points decides which of two equal ones is sent away.
- If there are more groups than distinct points, equal points are split among groups that share a center.
- In a settled grouping, a point is away from its nearest center only because of a size limit, or of rounding in the centers.
- If rounding sends the points around a cycle, the grouping counts as settled, even if a move could still improve it.
- A `min_size` below 1 means 1.
- Without starting centers, group numbers mean nothing, and don't match from one count to another.
- A call that succeeds draws one number from the generator, even with starting centers. A count's groups are the same from `divide` as from `compare`, whatever the range.
- Importances that are all 1 give the same answer as none. An empty list of them is refused as too few.
- When dividing, measuring may round a coordinate in its last digit, which can split a tie between different points. It doesn't split the first tie of a point that's halfway between two starting centers.
- A summary gives the spread of every axis, even one whose importance is 0.
- Points with no coordinates have an empty list of importances, which doesn't count as all 0.
- A batch that's malformed is refused as that, even if it also has too few seats.
- Starting centers may repeat, or lie outside the points. One that's nearest to too few points takes those that cost least to move, as in any round.
- Comparing refuses starting centers before it looks at anything else, even an empty list of them. Dividing refuses an impossible count first, and then malformed centers.
