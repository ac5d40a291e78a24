// A write during which the day changes. An audit takes no simulated time, so a scene can't reliably
// move the clock in the middle of one. Here the server has a clock that does so itself.
import server/scenarios
import ../main
import ../saving
import ./shops { bikes, open_shop }
import ./steps { admin_settings, upload_lists, versions_of }

with scenarios, Midnight = DuringAudit {}

// This is asked each time that the server reads the clock.
port Midnight {
  has_passed() -> Bool
}

type TurningClock {}

TurningClock is Clock {
  forward monotonic, monotonic_micros

  fn now(self) -> Moment {
    if Midnight.has_passed() { Clock.now() + 24h } else { Clock.now() }
  }
}

fn main_with_turning_clock() -> u8 {
  with Clock = TurningClock {} { main.main() }
}

fn turn_calls() -> Int { saving.Turn.handle.calls.size }

// A write takes its turn, and then reads the clock for its audit. So midnight comes just after the
// first reading at which `turn_calls` has passed `after_calls`.
shared type DuringAudit { after_calls: Int? = none, has_begun: Bool = false }

DuringAudit is Midnight {
  fn has_passed(edit self) -> Bool {
    if @has_begun { return true }
    @has_begun = @after_calls is some(count) and turn_calls() > count
    false
  }
}

test "an upload is audited again, and saved for the new day, if midnight passes during its audit" {
  scenarios.run(main_with_turning_clock, settings: admin_settings, () => {
    (eve, _) = open_shop(bikes, "")
    Midnight.after_calls = turn_calls()
    expect upload_lists(eve, ["wheel: 3 bolt"]).status() == 204
    expect versions_of(eve, "wheel") == ["..2027-03-02: 2 bolt, 1 nut", "2027-03-02..: 3 bolt"]
  })
}
