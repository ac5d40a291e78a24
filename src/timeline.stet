// The dated versions of one value. Only the day on which each begins is kept, so there can be no
// gap between two versions, and no overlap.
import time { Date }
import server/store

// The start of the calendar, from which a first version is in force.
pub const beginning = Date { year: 0, month: 1, day: 1 }

pub const end = Date { year: 9999, month: 12, day: 31 }

pub data Version<T> { from: Date, value: T }

pub type Timeline<T> { pub readonly versions: List<Version<T>> }
  claim @versions.size >= 1 and @versions[0].from == beginning
  claim every i in 1..@versions.size { @versions[i - 1].from < @versions[i].from }

pub Timeline<T: store.Row> is store.Row

pub fn Timeline.new<T>(take value: T) -> Timeline<T> {
  Timeline { versions: [Version { from: beginning, value }] }
}

// A version is in force from its own first day until that of the next.
pub spec fn Timeline.is_in_force<T>(self, at: Int, day: Date) -> Bool {
  0 <= at < @versions.size
    and @versions[at].from <= day
    and (at == @versions.size - 1 or day < @versions[at + 1].from)
}

// The position of the version that's in force on a day.
pub fn Timeline.position_on<T>(self, day: Date) -> Size {
  // Exactly one version is in force, whatever the day.
  claim every at: Int { @is_in_force(at, day) == (at == result) }
  claim result < @versions.size

  @versions.partition_point(version => version.from <= day) - 1
}

pub fn Timeline.on<T>(self, day: Date) -> read T {
  // The claims about lists call this too, so only this one would notice a mistake in it.
  claim every at, version in @versions {
    if @is_in_force(at, day) { identical(result, version.value) }
  }

  @versions[@position_on(day)].value
}

// The day on which the next version takes over from the one at this position.
pub fn Timeline.end_of<T>(self, at: Size) -> Date? { @versions.get(at + 1)?.from }

pub fn Timeline.last_day_of<T>(self, at: Size) -> Date {
  next = @end_of(at) else return end
  next.plus_days(-1) else panic("only the first version is in force from the beginning")
}

pub fn Timeline.versions_before<T>(self, day: Date) -> [Version<T>] {
  @versions[..@versions.partition_point(version => version.from < day)]
}

// The same dates, with other values.
pub fn Timeline.with_values<T, U>(self, take values: List<U>) -> Timeline<U> {
  require values.size == @versions.size
  claim result.versions.size == @versions.size
  claim every at, version in result.versions {
    version.from == @versions[at].from and identical(version.value, (old values)[at])
  }

  var versions = List<Version<U>>()
  for at, value in take values {
    invariant versions.size == at and every i in 0..at {
      versions[i].from == @versions[i].from and identical(versions[i].value, (old values)[i])
    }

    versions.push(Version { from: @versions[at].from, value })
  }

  Timeline { versions }
}

// Puts a value in force from a day until the next version. It replaces one that begins that day.
pub fn Timeline.revise<T>(edit self, from: Date, take value: T) {
  claim identical(@on(from), value)

  // No earlier day changes.
  claim every day: Date {
    if day < from { identical(@on(day), (old self).on(day)) }
  }

  // A version that was written for another day is kept, and no other day begins one.
  claim every version in old @versions {
    version.from == from or @versions.any(kept => identical(kept, version))
  }

  claim every version in @versions {
    version.from == from or (old @versions).any(was => identical(was, version))
  }

  at = @position_on(from)
  if @versions[at].from == from {
    @versions[at].value = value
  } else {
    @versions.insert(at + 1, Version { from, value })
  }
}
