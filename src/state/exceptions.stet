// Which of the saved exceptions are open, and which are in force.
part of state

// Whether the record with this id is about the host that has this name now.
pub spec fn State.is_about_present_host(self, name: Str, id: Str) -> Bool {
  @hosts.row(name) is some(host) and id > host.registration
}

// A retired host's exceptions stay over, even if the clock is set back to before their end.
pub fn State.exception_status(self, id: Str, exception: Exception, now: Moment) -> Status {
  claim (result is :in_force)
    == (@is_about_present_host(exception.host, id) and exceptions.protects(exception, now))
  claim if result is :pending | :in_force {
    @is_about_present_host(exception.host, id) and exception.canceled is none
  }

  if @hosts.get(exception.host) is some(host) and id > host.registration {
    return exception.status(now)
  }

  if exception.canceled is none { :expired } else { :canceled }
}

pub spec fn State.has_exception(self, host: Str, setting: Str, now: Moment) -> Bool {
  any id: Text {
    @exceptions.row(id) is some(row)
      and row.host == host
      and row.setting == setting
      and @is_about_present_host(host, id)
      and exceptions.protects(row, now)
  }
}

pub fn State.is_excepted(self, host: Str, setting: Str, now: Moment) -> Bool {
  claim result == @has_exception(host, setting, now)

  ids = @exceptions.all_with_key(it => it.granted, (host, setting)).keys()
  ids.any(id => @exception_status(id, @indexed_exception(id), now) is :in_force)
}

fn State.indexed_exception(self, id: Str) -> Exception {
  @exceptions.get(id) else panic("an index only has saved rows")
}

// The ids of the exceptions under this host's name that aren't canceled and haven't ended.
fn State.unended_exceptions(self, host: Str, now: Moment) -> List<Text> {
  @exceptions.all_by(it => it.uncanceled).under(host).after((host, now)).keys()
}

// Whether the host has at least this many that are pending or in force. The quick count may include
// a retired host's, if the clock has been set back.
pub fn State.has_open_exceptions(self, host: Str, count: Size, now: Moment) -> Bool {
  most = @exceptions.all_by(it => it.uncanceled).under(host).after((host, now)).count()
  if most < count { return false }
  registration = @hosts.get(host)?.registration else return false
  @unended_exceptions(host, now).count(id => id > registration) >= count
}
