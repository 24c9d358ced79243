# A programmer's guide to core/
The package has to give just the answers of a short, slow version of itself, bit for bit. That version is in plain/, and it's kept apart from the code that it checks. The rest is fast because it works from estimates with bounds on their error, and does a step exactly whenever it's too close to call.

## Where to start reading
1. ../clusters.stet has the calls and their claims, and ../NOTES.md has the rules.
2. plain/kmeans.tests is the whole method, with no shortcuts.
3. kmeans.stet makes several attempts and keeps the best. With starting centers, opening.stet makes the first assignment, and there's one attempt.
4. attempt.stet runs one attempt's rounds, and assigner.stet assigns the points in each.

The other modules here hold the data that they all share, such as points, partitions and limits. Each folder does one job:

| Folder | Its job | Start with |
|-|-|-|
| measuring/ | It applies spreads and importances, so that the rest can use plain distances. | space.stet |
| seeding/ | It picks an attempt's first centers, by greedy k-means++. | seeding.stet |
| nearest/ | It follows each point's nearest center, and skips needless distance checks. | nearest.stet |
| sums/ | It keeps the groups' means as points move. | sums.stet |
| market/ | It meets the size limits quickly, with prices that last from round to round. | market.stet |
| solver/ | It meets the size limits exactly, by a minimum-cost flow, and breaks ties. | solver.stet |
| scoring/ | It works out the silhouettes. | silhouette.stet |
| placing/ | It places newcomers. | placing.stet |
| lanes/ | It has the shapes that vector instructions work on. | leaf.stet |

The size limits are proved for every round. The shortcuts and the breaking of ties aren't proved themselves, so a round only keeps their result if its sizes fit. Otherwise it takes the exact solver's, which is proved to fit. A shortcut that named a group that doesn't exist would panic.

## Words
| Word | What it means here |
|-|-|
| weightless | A point whose weight is 0. |
| filler | A point that weighs too little to be priced, which is at most about 1e-19 of the heaviest. Every weightless point is one. |
| stray | A weightless point that's far from all those that have weight. |
| vanishing | A weight so small beside the largest that scaling may have lost its digits. |
| faint | A measured coordinate that's too small beside the largest to tell two points apart. |
| stand-in | A value such as 999,999 that stands for missing data. |
| starting centers | The centers that the caller gives. Those that the package chooses are *picked*. |
| batch | The newcomers of one call to `place`. |
| leaf, pack | 16 points side by side in single precision, or 64 in double. |
| price | A discount on a group's costs, which draws points to it or drives them away. |
| reach | How far the prices may swing in one run of the flow. A point is *movable* if that could move it. |
| close call | A point whose seat the market can't be sure of, which goes to the exact solver. |

## The shortcuts
| Step | Shortcut | Modules |
|-|-|-|
| Attempts | They all run at once, on every core. | kmeans |
| Picking centers | A candidate visits only the points that it could come closer to. | seeding, gaps, lottery |
| Nearest centers | Neighboring points are checked together, against the few centers that could win, and only once those have moved enough. | layout, rivals, nearest |
| Means | Running sums take in only the points that moved. Those of whole numbers are exact, which settles ties. | tally, whole_sums |
| Size limits | Each group has a price that lasts between rounds, so the flow moves few points. | market, run, tuning, forecast, flow, exchange |
| Lopsided data | When the centers have jumped, prices are found afresh from ever larger samples. | appraisal |
| Ties | Only the points that are tied, or nearly so, go to the exact solver, which starts from where they are. | verdict, solver, polish, ties |
| Many points at one spot | If they weigh the same, the flow moves them in bulk. | exchange, flow |
| Weightless points | They fill whichever groups lack points, and get their best seats as an attempt ends. | fillers, assigner |
| Wild values that weigh 0 | They're measured exactly, and left out of the estimates for the other points. | strays |
| Outliers | A group that one has dragged far away is scored and priced apart from the rest. | remote, rivals |
| Newcomers | The exact solver starts from the prices that suit a quarter of the batch. | seating |
| Starting centers | If the nearest ones break a limit, prices leave only the close calls to the exact solver. | opening |
| Silhouettes | A point is measured only against its own group and those that could be next closest. | silhouette, outline, distance_sums |

## Tests and benchmarks
../clusters.tests and ../tests/ try the package's own calls, and each module's tests are beside it. plain/answers.tests compares whole answers with the plain version's, on ties, near ties, outliers, extreme weights and distances that underflow. The exact solver is also compared with the graph library's, and its ties with trying every assignment of a few points.

../bench/main.stet lists the jobs behind most of the times in ../LIMITS.md. Build it with `stet build`, and give it the names of some jobs, or none to run them all. The scripts in ../test/ check those jobs' answers and times, and `stet test --scripts` runs them.

## How the error bounds are tested
A bound that's too tight still gives the right answer on nearly every input, so the bounds have tests of their own. Those try the inputs at which a bound is exact, or a shortcut is only just taken, and work out the worst that each rounding could do (rounding.tests). That worst case comes from a copy of the code's arithmetic in the tests, so change the two together.

../slow/tighten.py makes 52 cuts to the bounds, one at a time, and the tests catch each:

| Kind of bound | The cut that's caught |
|-|-|
| From geometry, such as how far a center's move can shrink a lead | 1% |
| An allowance for rounding | Mostly to between a half and a tenth, since they're several times the worst case |
| A floor for underflow | Taking it away |

A margin that's worked out rightly, and then shrunk where it's used, takes a deeper cut to notice. A term that another one covers can be lost unnoticed. The floor for underflow in `tolerance_for` (market/run.stet) rests on argument alone.
