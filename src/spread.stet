// Statistics of one quantity over the trials.

// Which end of a quantity's range is the bad one.
pub type Danger = high | low

pub const headings: List<Text> = ["best", "median", "95%", "99%", "worst"]

// Returns a value for each of `headings`.
pub fn best_to_worst(values: [F64], danger: Danger) -> List<F64> {
  ranked = values.sorted_by(value => if danger is :high { value } else { -value })
  [0, 50, 95, 99, 100].map(percent => percentile(ranked, percent))
}

// Returns the first value by which this share of them has been reached. It never interpolates, so
// an infinity can stand for "never".
pub fn percentile(ranked: [F64], percent: Int) -> F64 {
  require ranked.size > 0, 0 <= percent <= 100

  ranked[max((ranked.size * percent).ceil_div(100) - 1, 0)]
}

pub fn mean(values: [F64]) -> F64 {
  require values.size > 0

  values.sum() / F64(values.size)
}

// The sample's standard deviation. One value doesn't have one.
pub fn deviation(values: [F64]) -> F64? {
  if values.size < 2 { return none }
  center = mean(values)
  (values.sum(value => (value - center).powi(2)) / F64(values.size - 1)).sqrt()
}

test "percentiles run toward the dangerous end" {
  values = List.filled_by(101, i => F64(i * 37 % 101))
  expect best_to_worst(values, :high) == [0.0, 50.0, 95.0, 99.0, 100.0]
  expect best_to_worst(values, :low) == [100.0, 50.0, 5.0, 1.0, 0.0]
  expect best_to_worst([3.0], :low) == [3.0, 3.0, 3.0, 3.0, 3.0]
}

test "an infinity is ranked like any other value" {
  endless = F64.infinity()
  expect best_to_worst([2.0, endless, 1.0], :high) == [1.0, 2.0, endless, endless, endless]
}

expect mean([1.0, 2.0, 6.0]) == 3.0
expect deviation([1.0, 3.0, 5.0]) == 2.0 and deviation([1.0]) is none
