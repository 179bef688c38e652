type Count = Int where 1 <= it <= 20_000

test "a refused report fits just when it's told that it will" (
  first: Count,
  count: Count,
  ms: u16,
) {
  began = Clock.monotonic()
  left = Allowance {}.spend(first, began).spend(20_000 - first, began)
  now = began + 1ms * ms
  _ = left.spend(count, now) catch refusal {
    expect left.spend(count, now + refusal.wait - 1us) fails TooMany { wait: 1us }
    _ = left.spend(count, now + refusal.wait)
    return
  }

  expect ms >= count * 4320
}

test "an allowance is full again after a day, and never fuller" {
  began = Clock.monotonic()
  (empty, now) = (Allowance {}.spend(20_000, began), began + each(24h, 1000h))
  expect empty.spend(20_000, now).spend(1, now) fails TooMany { wait: 4320ms }
}
