# clusters

A Stet package that divides weighted points into groups by k-means. SPEC.md describes it.
