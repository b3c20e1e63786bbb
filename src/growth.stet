// Decides how far the table grows. Each growth moves every value, and each spare bucket costs
// memory. So it forecasts the final load from how fast that has lately been rising, and aims for
// it.
import ./batches { region_count }
import ./buckets { bucket_bytes }
import ./regions { max_load }

// The forecast is given this much more room than it needs.
const margin_percent = 6

const max_factor = 64
const min_growth_percent = 25

// A large region takes whole huge pages, so it may as well use them.
const homes_per_page = (1 << 21) / bucket_bytes

// A region's load after this many entries had been added.
pub data Sample { load: Size = 0, entries: Size = 0 }

// What may be spent. `extra_bytes` are those in use beyond the buckets.
pub data Budget { max_bytes: Int, extra_bytes: Size }

// Returns the load that a region would reach after this many entries in all.
pub fn forecast(earlier: Sample, now: Sample, entries: Size) -> F64 {
  slope = F64(now.load - earlier.load) / F64(max(now.entries - earlier.entries, 1))
  F64(now.load) + slope * F64(max(entries - now.entries, 0))
}

// Returns the new number of homes for each region, or none if too few more would fit.
pub fn next_homes(homes: Size, final_load: F64, budget: Budget) -> Size? {
  require homes > 0

  factor = final_load * F64(100 + margin_percent) / F64(100 * max_load(homes))
  step = factor * trust(factor)
  least = homes + (homes * min_growth_percent).ceil_div(100)
  var wanted = (F64(homes) * step).to_int_clamped(least, max_factor * homes)
  if wanted > 2 * homes_per_page { wanted = wanted.round_up(homes_per_page) }
  affordable = budget.max_homes(homes)
  if 8 * affordable < 9 * homes { none } else { min(wanted, affordable) }
}

// An early forecast is too high, since repeats come later. So the further it is beyond the table's
// size, the less of the way the table goes before it forecasts again.
fn trust(factor: F64) -> F64 {
  if factor <= 3.0 { 1.0 } else if factor <= 8.0 { 0.5 } else { 0.25 }
}

fn Budget.max_homes(self, homes: Size) -> Int {
  bytes_per_home = region_count * bucket_bytes

  // At least one region has to be able to hold its old buckets beside its new ones.
  while_growing = (@max_bytes - @extra_bytes - bucket_bytes * homes) / bytes_per_home

  // The extra bytes are likely to rise in step with the load.
  once_full = @max_bytes / (bytes_per_home + @extra_bytes / homes)

  // But a small table says little about them, so a long leap leaves them a quarter of the budget.
  in_one_leap = max(2 * homes, @max_bytes / bytes_per_home * 3 / 4)
  min(min(while_growing, once_full), in_one_leap)
}
