const plenty = Budget { max_bytes: 1 << 40, extra_bytes: 0 }

// The regions have 1,000 homes, and are crowded. Their load has risen steadily.
fn homes_after(progress: F64, budget: Budget = plenty) -> Size? {
  next_homes(1000, F64(max_load(1000)) / progress, budget)
}

test "a forecast goes by the latest slope" {
  (earlier, now) = (Sample { load: 80, entries: 100 }, Sample { load: 100, entries: 200 })
  expect forecast(earlier, now, 1200) == 300.0
  expect forecast(earlier, now, 150) == 100.0 and forecast(now, now, 1200) == 100.0
}

test "it aims for the final size once that's near, and otherwise goes part of the way" {
  expect homes_after(0.5) == 2120
  expect homes_after(0.25) == 2120
  expect homes_after(0.1) == 2650
  expect homes_after(0.001) == 64_000
  expect homes_after(1.0) == 1250
}

test "the new buckets fit beside the old ones and the extra bytes" (
  max_bytes: u32,
  extra_bytes: u16,
) {
  budget = Budget { max_bytes: max_bytes % 4_000_000, extra_bytes: 16 * Int(extra_bytes) }

  homes = homes_after(0.3, budget) else {
    expect budget.max_bytes < 2 * (bucket_bytes * region_count * 1000 + budget.extra_bytes)
    return
  }

  expect homes > 1000
  expect bucket_bytes * (region_count * homes + 1000) + budget.extra_bytes <= budget.max_bytes
}

test "a long leap leaves room for extra bytes that haven't shown up yet" {
  budget = Budget { max_bytes: bucket_bytes * region_count * 8000, extra_bytes: 0 }
  expect homes_after(0.001, budget) == 6000
}
