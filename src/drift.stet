// What to do about one setting when a host reports its actual value.
import ./layers { Value }
import ./merge { Resolution }

pub type Verdict = unmanaged | conflict | in_sync | excepted | correct(Value)

// `actual` is none if the host doesn't have the setting.
pub fn judge(resolution: Resolution, actual: Value?, is_excepted: Bool) -> Verdict {
  match resolution {
    :unmanaged => :unmanaged
    :conflict(_) => :conflict
    :desired(desired) if actual == some(desired.value) => :in_sync
    :desired(_) if is_excepted => :excepted
    :desired(desired) => :correct(desired.value)
  }
}
