// Describes a job's answer in a few words, so that two builds can be compared.

import clusters { Comparison, Grouping }

// Each digest covers what the one before it does, and more.
pub data Answer {
  groups: Digest = Digest {},
  centers: Digest = Digest {},
  all: Digest = Digest {},

  // A division's cost, and its least and greatest sizes.
  figures: Text = "",
}

pub data Digest { value: u64 = 0 }

fn Digest.add(edit self, bits: u64) { @value = (@value ^ bits ^ (@value >> 29)) *% 0x100_0000_01b3 }

pub fn Answer.text(self) -> Text {
  "groups={@groups.value.hex(16)} centers={@centers.value.hex(16)} all={@all.value.hex(16)}{@figures}"
}

pub fn Answer.add_groups(edit self, memberships: [Int]) {
  for group in memberships {
    @groups.add(u64(group))
    @centers.add(u64(group))
    @all.add(u64(group))
  }
}

fn Answer.add_grouping(edit self, grouping: Grouping) {
  @add_groups(grouping.memberships)
  for x in grouping.centers.join([]) {
    @centers.add(x.bits())
    @all.add(x.bits())
  }

  @all.add(u64(Int(grouping.has_settled)))
}

pub fn Answer.add_division(edit self, grouping: Grouping, vectors: [List<F64>], weights: [F64]) {
  @add_grouping(grouping)

  var cost = 0.0
  for point, group in grouping.memberships {
    for axis, x in grouping.centers[group] {
      cost += weights[point] * (vectors[point][axis] - x).powi(2)
    }
  }

  sizes = grouping.sizes.sorted()
  @figures = " cost={cost.to_fixed(0)} sizes={sizes[0]}-{sizes[sizes.size - 1]}"
}

pub fn Answer.add_comparison(edit self, comparison: Comparison) {
  @all.add(u64(comparison.recommended.count()))
  for trial in comparison.tried {
    @add_grouping(trial.grouping)
    for score in trial.silhouettes { @all.add(score.bits()) }
    @all.add(trial.average_silhouette.bits())
  }
}
