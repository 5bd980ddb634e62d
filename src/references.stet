// What it means for the saved rows to agree with one another. None of this is built.
part of state

spec fn State.has_every_jobs_segment(self) -> Bool {
  every show_id: Text {
    every id: Text {
      if @jobs.row((show_id, id)) is some(job) {
        @shows.row(show_id) is some(show) and any it in show.segments { it.id == job.segment_id }
      }
    }
  }
}

spec fn State.has_every_segments_area(self) -> Bool {
  every show_id: Text {
    if @shows.row(show_id) is some(show) {
      every it in show.segments {
        if it.area_id is some(id) { @areas.row(id) is not none }
      }
    }
  }
}
