// What it means for the saved rows to agree with one another. None of this is built.
part of state

spec fn State.has_every_jobs_segment(self) -> Bool {
  every show_id: Text {
    every id: Text {
      if @jobs.row((show_id, id)) is some(job) {
        @shows.row(show_id) is some(show) and any it in show.segments { it.id == job.segment_id }
      }
    }
  }
}

spec fn State.has_every_segments_area(self) -> Bool {
  every show_id: Text {
    if @shows.row(show_id) is some(show) {
      every it in show.segments {
        if it.area_id is some(id) { @areas.row(id) is not none }
      }
    }
  }
}

// Shows that an earlier release saved may overlap, so this compares two states.
spec fn State.shares_no_more_than(self, before: State) -> Bool {
  every a: Text {
    every b: Text {
      every minute: Int {
        if a != b and @holds(a, minute) and @holds(b, minute) {
          before.holds(a, minute) and before.holds(b, minute)
        }
      }
    }
  }
}

spec fn State.holds(self, show_id: Str, minute: Int) -> Bool {
  @shows.row(show_id) is some(show) and show.shown().holds(minute)
}

spec fn State.has_one_on_air_at_most(self) -> Bool {
  every a: Text {
    every b: Text {
      if @is_on_air(a) and @is_on_air(b) { a == b }
    }
  }
}

pub spec fn State.is_on_air(self, show_id: Str) -> Bool {
  @shows.row(show_id) is some(show) and show.shown().is_on_air()
}

pub proof fn new_state_is_whole() {
  claim State {}.has_every_jobs_segment() and State {}.has_every_segments_area()
  claim State {}.has_one_on_air_at_most()
}

// Claims in other modules read the private tables by these.

pub spec fn State.saved_show(self, id: Str) -> SavedShow? { @shows.row(id) }

pub spec fn State.saved_job(self, show_id: Str, id: Str) -> SavedJob? { @jobs.row((show_id, id)) }

pub spec fn State.saved_jobs(self, show_id: Str) -> [Job] { @jobs_of(Crew {}, show_id) }

pub spec fn State.has_same_jobs(self, other: State) -> Bool { identical(@jobs, other.jobs) }
