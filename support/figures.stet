import losses { Figure, Percentile }

// Lets a percentile be checked as any other figure is. With no upper end, that's infinite.
pub fn figure(percentile: Percentile) -> Figure {
  upper = percentile.upper else F64.infinity()
  Figure { lower: percentile.lower, upper, beyond_grid: percentile.beyond_grid }
}
