// A temporary exception, which stops one host's setting from being corrected.
import json { Json }

// Who did something, and when.
pub data Stamp { by: Text, at: Moment }
pub Stamp is Json

pub type Remark = Text
  where not it.is_blank() and it.size <= 2000, "must be 1 to 2,000 bytes, and not blank"

// Canceling covers a denial, a withdrawal and an early end.
pub data Exception {
  host: Text,
  setting: Text,
  reason: Remark,
  until: Moment,
  requested: Stamp,
  approved: Stamp? = none,
  canceled: Stamp? = none,
}

// How far ahead of its request an exception may end. One that was saved earlier may be longer.
pub const longest = 366 * 24h

pub type Status = pending | in_force | expired | canceled
pub Status is Json

pub fn Status.is_open(self) -> Bool { self is :pending | :in_force }

pub spec fn protects(exception: Exception, now: Moment) -> Bool {
  exception.approved is not none and exception.canceled is none and now < exception.until
}

pub fn Exception.status(self, now: Moment) -> Status {
  claim (result is :in_force) == protects(self, now)

  if @canceled is not none { return :canceled }
  if now >= @until { return :expired }
  if @approved is none { :pending } else { :in_force }
}
