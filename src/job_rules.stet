// What the rules ask about a change to a job. `was` is none for a new job, and `now` is none for
// one that has been deleted.
part of state

// Whether nothing but the tick has changed.
fn has_same_plan(was: SavedJob?, now: SavedJob?) -> Bool {
  was is some(before)
    and now is some(after)
    and is_same_work(before, after)
    and before.sort_key == after.sort_key
}

fn keeps_finished_work(was: SavedJob?, now: SavedJob?) -> Bool {
  before = was else return true
  before.tick is none or (now is some(after) and is_same_work(before, after))
}

fn is_same_work(a: SavedJob, b: SavedJob) -> Bool {
  a.segment_id == b.segment_id and a.details == b.details
}

fn State.went_with_segment(self, show_id: Str, was: SavedJob?, now: SavedJob?) -> Bool {
  now is none and was is some(job) and not @has_segment(show_id, job.segment_id)
}

fn State.has_segment(self, show_id: Str, segment_id: Str) -> Bool {
  @shows.get(show_id) is some(show) and show.has_segment(segment_id)
}
