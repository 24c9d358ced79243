// Sorts a shop's customers into segments, and lets the silhouette choose how many.

import clusters { Options, Points }
import random

// Each row stands for several customers with much the same habits.
data Row { name: Text, visits: F64, basket: F64, customers: F64 }

const rows: List<Row> = [
  Row { name: "commuters", visits: 20.0, basket: 8.0, customers: 340.0 },
  Row { name: "students", visits: 16.0, basket: 11.0, customers: 210.0 },
  Row { name: "builders", visits: 18.0, basket: 15.0, customers: 60.0 },
  Row { name: "families", visits: 5.0, basket: 120.0, customers: 280.0 },
  Row { name: "flat shares", visits: 4.0, basket: 95.0, customers: 90.0 },
  Row { name: "care homes", visits: 6.0, basket: 140.0, customers: 10.0 },
  Row { name: "tourists", visits: 1.0, basket: 18.0, customers: 400.0 },
  Row { name: "neighbors", visits: 3.0, basket: 25.0, customers: 150.0 },
]

fn main() {
  vectors: List<List<F64>> = rows.map(row => [row.visits, row.basket])
  points = Points.weighted(vectors, rows.map(row => row.customers))
  var rng = random.new(2027)

  // Standardizing keeps the dollars from drowning the visits.
  options = Options { min_size: 2, standardize: true }
  comparison = clusters.compare(points, 2, 6, edit rng, options)
  for trial in comparison.tried {
    Console.print("{trial.count()} segments score {trial.average_silhouette.to_fixed(2)}")
  }

  best = comparison.recommended
  for group, center in best.grouping.centers {
    Console.print("\n{center[0].to_fixed(1)} visits a month, ${center[1].to_fixed(0)} a basket")
    for point, row in rows {
      if best.grouping.memberships[point] != group { continue }
      Console.print("  {row.name.pad_end(12)} {best.silhouettes[point].to_fixed(2)}")
    }
  }
}
