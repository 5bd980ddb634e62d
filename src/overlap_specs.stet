// What it means for shows to share the studio, or to be on air together. None of this is built.
part of state

// Shows that an earlier release saved may overlap, so this compares two states.
spec fn State.shares_no_more_than(self, before: State) -> Bool {
  every a: Text {
    every b: Text {
      every minute: Int {
        if a != b and @holds(a, minute) and @holds(b, minute) {
          before.holds(a, minute) and before.holds(b, minute)
        }
      }
    }
  }
}

spec fn State.holds(self, show_id: Str, minute: Int) -> Bool {
  @shows.row(show_id) is some(show) and show.shown().holds(minute)
}

spec fn State.has_one_on_air_at_most(self) -> Bool {
  every a: Text {
    every b: Text {
      if @is_on_air(a) and @is_on_air(b) { a == b }
    }
  }
}

pub spec fn State.is_on_air(self, show_id: Str) -> Bool {
  @shows.row(show_id) is some(show) and show.shown().is_on_air()
}
