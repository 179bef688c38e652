// How many records a host may add. It has one allowance for the differences that it begins, and
// another for its releases. Each record is kept for good, so these limit how fast one host can fill
// the disk. They go by the steady clock, so setting the date neither fills nor empties them.

// A host may add 20,000 at once, and they come back evenly over a day.
const refill_time = 24h
const refill_per_record = refill_time / 20_000

type Debt = Duration where 0s <= it <= refill_time

// As of `at`, it needed `debt` more time to be full again. A new one is full.
pub data Allowance { debt: Debt = 0s, at: MonotonicTime = MonotonicTime.distant_past() }

// The records will fit after this `wait`, if the host adds no others.
pub data TooMany { wait: Duration }

// What's left at `now`, in parts of a record. One part comes back each microsecond.
pub spec fn Allowance.parts_left(self, now: MonotonicTime) -> Int {
  min(parts(20_000) - @debt.micros() + max((now - @at).micros(), 0), parts(20_000))
}

pub spec fn parts(records: Int) -> Int { records * 4_320_000 }

// Returns what's left after adding this many.
pub fn Allowance.spend(self, count: Size, now: MonotonicTime) -> Allowance {
  claim succeeds == (parts(count) <= @parts_left(now))
  claim if count == 0 { succeeds }
  claim if succeeds {
    result.at == now and result.parts_left(now) == @parts_left(now) - parts(count)
  }

  debt = max(@debt - max(now - @at, 0s), 0s) + refill_per_record * count
  if debt > refill_time { fail TooMany { wait: debt - refill_time } }
  Allowance { debt, at: now }
}

// Whether this is what's left of `earlier` after spending one.
pub fn Allowance.is_one_less(self, earlier: Allowance) -> Bool {
  self == (earlier.spend(1, @at) catch _ { return false })
}

// Nothing calls this. It claims that however a host spaces its records, and whatever it had left,
// it adds no more than 20,000, and 20,000 more for each day from `start` to `end`.
pub fn most_added(
  first: Allowance,
  additions: [(Size, MonotonicTime)],
  start: MonotonicTime,
  end: MonotonicTime,
) -> Int {
  require start <= end
  claim (result - 20_000) * 24h.micros() <= 20_000 * (end - start).micros()

  var allowance = first, added = 0, now = start
  for (count, at) in additions {
    invariant start <= now <= end
    invariant parts(added) + allowance.parts_left(now) <= parts(20_000) + (now - start).micros()

    now = min(max(at, now), end)
    allowance = allowance.spend(count, now) catch _ { continue }
    added += count
  }

  added
}
