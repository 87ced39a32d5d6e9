import sorted

// Returns none if there are no values.
pub fn quantile(values: [F64], fraction: F64) -> F64? {
  (try sorted.quantiles(values, [fraction]))[0]
}
