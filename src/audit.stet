// The rules that span many rows. They're checked on the data as each write would leave it.
import ./nesting { Nesting }
import ./refusals { Refusal }
import ./state { State }

// This counts the lines of every version. It keeps the expansion of a plan to a few seconds.
const max_lines = 250_000

pub fn check(state: State) {
  var line_count = 0
  for row in state.lists.all() {
    line_count += row.value().versions.sum(version => version.value.size)
  }

  if line_count > max_lines { fail Refusal.over_quota(max_lines, "lines of parts lists") }
  _ = Nesting.of(state.catalog())
}
