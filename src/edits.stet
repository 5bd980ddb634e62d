// How mutations write to the private tables. `State.rules` judges whatever they write.
part of state

pub fn State.put_area(edit self, id: Str, take area: SavedArea) { @areas.put(id, area) }
pub fn State.remove_area(edit self, id: Str) { @areas.remove(id) }

// These two refuse a show that would take any more of another's time in the studio. An edit is also
// refused if it would change what has gone out.
pub fn State.add_show(edit self, id: Str, take show: SavedShow) {
  @check_studio_is_free(id, show)
  @shows.insert(id, show)
}

pub fn State.put_show(edit self, id: Str, take show: SavedShow) {
  @check_record_stays(id, show)
  @check_studio_is_free(id, show)
  @shows.put(id, show)
}

// Every edit of a show comes through here, so the proof that it keeps the record rests on this.
fn State.check_record_stays(self, id: Str, show: SavedShow) {
  claim if succeeds and @shows.row(id) is some(was) and was.calling == show.calling {
    keeps_the_record(was, show) and was.shown().is_on_air() == show.shown().is_on_air()
  }

  saved = @shows.get(id) else return
  if calling.objection(saved.shown(), show.shown()) is some(why) { fail calls.invalid(why) }
}

// The studio is booked by planned times, so all that can be in the way is another show on air.
pub fn State.put_calling(edit self, crew: Crew, id: Str, take record: Calling) {
  show = SavedShow { ..@show(crew, id), calling: record }
  if show.shown().is_on_air() and @other_on_air(crew, id) is some(other) {
    fail calls.invalid("“{other.title}” is on air. Only one show can be on air at once.")
  }

  @shows.put(id, show)
}

pub fn State.add_job(edit self, show_id: Str, id: Str, take job: SavedJob) {
  @jobs.insert((show_id, id), job)
}

pub fn State.put_job(edit self, show_id: Str, id: Str, take job: SavedJob) {
  @jobs.put((show_id, id), job)
}

pub fn State.remove_job(edit self, show_id: Str, id: Str) { @jobs.remove((show_id, id)) }

pub fn State.remove_show(edit self, id: Str) {
  if @shows.get(id)?.shown().is_called() == true {
    fail calls.invalid("The show has gone on air, so it can't be deleted.")
  }

  for key in @jobs.keys_in(:under(id)) { @remove_unfinished_job(key) }
  @shows.remove(id)
}

pub fn State.remove_segment(edit self, show_id: Str, segment_id: Str) {
  claim if succeeds and (old self).has_every_jobs_segment() { @has_every_jobs_segment() }

  keys = @jobs.keys_in(:under(show_id))
  for done, key in keys {
    invariant every i in 0..done { @jobs.row(keys[i])?.segment_id != segment_id }

    if @jobs.get(key)?.segment_id == segment_id { @remove_unfinished_job(key) }
  }

  prove every id: Text { @jobs.row((show_id, id))?.segment_id != segment_id }
  var show = @shows.get(show_id) else return
  show.segments.retain(segment => segment.id != segment_id)
  @put_show(show_id, show)
}

fn State.remove_unfinished_job(edit self, key: (Text, Text)) {
  if @jobs.get(key)?.tick is not none {
    fail calls.invalid("A stagehand has finished work for it, so it can't be deleted.")
  }

  @jobs.remove(key)
}
