import sim

test "work that's stopped for want of memory is refused, or can be tried again" {
  sim.allow_panics(2)
  expect run_or_refuse(() => {
    if true { out_of_memory() }
  }) fails Refusal.try_later

  expect not try_once(() => out_of_memory())
  expect try_once(() => {})
}
