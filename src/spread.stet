// Statistics of one quantity over the trials.
import sorted

// Which end of a quantity's range is the bad one.
pub type Danger = high | low

pub const headings: List<Text> = ["best", "median", "95%", "99%", "worst"]

// Returns a value for each of `headings`. 95% of the values are at least as good as the third.
pub fn best_to_worst(values: [F64], danger: Danger) -> List<F64> {
  require values.size > 0

  [0.0, 0.5, 0.95, 0.99, 1.0].map(
    share => quantile(values, if danger is :high { share } else { 1.0 - share })
  )
}

// Returns the value that has this share of the others below it.
pub fn quantile(values: [F64], share: F64) -> F64 {
  require values.size > 0, 0.0 <= share <= 1.0

  (sorted.quantiles(values, [share]) else panic("the true flight has no NaNs"))[0]
}

pub fn mean(values: [F64]) -> F64 {
  require values.size > 0

  values.sum() / F64(values.size)
}

// The sample's standard deviation. One value doesn't have one.
pub fn deviation(values: [F64]) -> F64? {
  if values.size < 2 { return none }
  center = mean(values)
  (values.sum(value => (value - center).powi(2)) / F64(values.size - 1)).sqrt()
}

test "percentiles run toward the dangerous end" {
  values = List.filled_by(101, i => F64(i * 37 % 101))
  expect best_to_worst(values, :high).map(F64.round) == [0.0, 50.0, 95.0, 99.0, 100.0]
  expect best_to_worst(values, :low).map(F64.round) == [100.0, 50.0, 5.0, 1.0, 0.0]
  expect best_to_worst([3.0], :low) == [3.0, 3.0, 3.0, 3.0, 3.0]
}

expect mean([1.0, 2.0, 6.0]) == 3.0
expect deviation([1.0, 3.0, 5.0]) == 2.0 and deviation([1.0]) is none
