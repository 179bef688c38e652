// How many differences a host may begin. Each is kept for good, so this limits how fast one host
// can fill the disk. It goes by the steady clock, so setting the date neither fills nor empties it.

// A host may begin 20,000 at once, and they come back evenly over a day.
const refill_time = 24h
const refill_per_difference = refill_time / 20_000

type Debt = Duration where 0s <= it <= refill_time

// As of `at`, it needed `debt` more time to be full again. A new one is full.
pub data Allowance { debt: Debt = 0s, at: MonotonicTime = MonotonicTime.distant_past() }

// The differences will fit after this `wait`, if the host begins no others.
pub data TooMany { wait: Duration }

// What's left at `now`, in parts of a difference. One part comes back each microsecond.
pub spec fn Allowance.parts_left(self, now: MonotonicTime) -> Int {
  min(parts(20_000) - @debt.micros() + max((now - @at).micros(), 0), parts(20_000))
}

pub spec fn parts(differences: Int) -> Int { differences * 4_320_000 }

// Returns what's left after beginning this many.
pub fn Allowance.spend(self, count: Size, now: MonotonicTime) -> Allowance {
  claim succeeds == (parts(count) <= @parts_left(now))
  claim if count == 0 { succeeds }
  claim if succeeds {
    result.at == now and result.parts_left(now) == @parts_left(now) - parts(count)
  }

  debt = max(@debt - max(now - @at, 0s), 0s) + refill_per_difference * count
  if debt > refill_time { fail TooMany { wait: debt - refill_time } }
  Allowance { debt, at: now }
}

// Whether this is what's left of `earlier` after spending one.
pub fn Allowance.is_one_less(self, earlier: Allowance) -> Bool {
  self == (earlier.spend(1, @at) catch _ { return false })
}

// Nothing calls this. It claims that however a host spaces its reports, and whatever it had left,
// it begins no more than 20,000 differences, and 20,000 more for each day from `start` to `end`.
pub fn most_begun(
  first: Allowance,
  reports: [(Size, MonotonicTime)],
  start: MonotonicTime,
  end: MonotonicTime,
) -> Int {
  require start <= end
  claim (result - 20_000) * 24h.micros() <= 20_000 * (end - start).micros()

  var allowance = first, begun = 0, now = start
  for (count, at) in reports {
    invariant start <= now <= end
    invariant parts(begun) + allowance.parts_left(now) <= parts(20_000) + (now - start).micros()

    now = min(max(at, now), end)
    allowance = allowance.spend(count, now) catch _ { continue }
    begun += count
  }

  begun
}
