// Why a request was refused. A `point` is a position in the caller's list, counted from 0.
pub type Problem =
  | no_points
  | wrong_length(point: Int)
  | not_finite(point: Int)
  | too_large(point: Int)
  | wrong_weight_count
  | bad_weight(point: Int)
  | no_weight
  | empty_range
  | impossible_count
  | wrong_importance_count
  | bad_importance(axis: Int)
  | no_importance
  | too_extreme
  | no_groups
  | lengths_disagree
  | bad_center(group: Int)
  | bad_spread(axis: Int)
  | bad_size(group: Int)
  | wrong_axis_count(point: Int)
  | too_few_seats(free: Int)
  | wrong_center_count
  | wrong_center_length(group: Int)
  | centers_in_comparison

pub Problem is Shown {
  fn text(self) -> Text {
    match self {
      :no_points => "there are no points"
      :wrong_length(point) => "point {point} has a different number of coordinates from point 0"
      :not_finite(point) => "point {point} has a coordinate that isn't finite"
      :too_large(point) => "point {point} has a coordinate over 1e250 times the size of another"
      :wrong_weight_count => "there has to be one weight for each point"
      :bad_weight(point) => "the weight of point {point} is negative or isn't finite"
      :no_weight => "every weight is 0"
      :empty_range => "the fewest groups to try is more than the most"
      :impossible_count =>
        "the points can't be shared among that many groups within the size limits"
      :wrong_importance_count => "there has to be one importance for each axis"
      :bad_importance(axis) => "the importance of axis {axis} is negative or isn't finite"
      :no_importance => "every importance is 0"
      :too_extreme => "the numbers are too extreme to measure"
      :no_groups => "the summary has no groups"
      :lengths_disagree =>
        "there has to be a size for each center, and a spread for each coordinate"
      :bad_center(group) => "the center of group {group} has a coordinate that isn't finite"
      :bad_spread(axis) => "the spread of axis {axis} is negative or isn't finite"
      :bad_size(group) => "the size of group {group} is below 1 or above the limit"
      :wrong_axis_count(point) =>
        "point {point} has a different number of coordinates from the centers"
      :too_few_seats(free) => "the batch doesn't fit, with {free.with_noun("seat", "seats")} free"
      :wrong_center_count => "there has to be one starting center for each group"
      :wrong_center_length(group) =>
        "the center of group {group} has a different number of coordinates from the points"
      :centers_in_comparison => "starting centers suit only one count, so they can't be compared"
    }
  }
}
