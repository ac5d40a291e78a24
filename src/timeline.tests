import ./samples { march }

type DayOfMarch = Int where 1 <= it <= 6

test "each day has the latest revision of the nearest date that isn't after it" (
  revisions: List<DayOfMarch>,
) {
  var timeline = Timeline.new(-1)
  for number, day in revisions { timeline.revise(march(day), number) }

  expect timeline.on(beginning) == -1
  for day in 1..=6 {
    nearest = revisions.filter(from => from <= day).max()
    expect timeline.on(march(day)) == (revisions.find_last_where(from => from == nearest) else -1)
  }
}
