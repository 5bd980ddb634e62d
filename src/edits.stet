// How mutations write to the private tables. `State.rules` judges whatever they write.
part of state

pub fn State.put_area(edit self, id: Str, take area: SavedArea) { @areas.put(id, area) }
pub fn State.remove_area(edit self, id: Str) { @areas.remove(id) }

pub fn State.add_show(edit self, id: Str, take show: SavedShow) { @shows.insert(id, show) }
pub fn State.put_show(edit self, id: Str, take show: SavedShow) { @shows.put(id, show) }

pub fn State.add_job(edit self, show_id: Str, id: Str, take job: SavedJob) {
  @jobs.insert((show_id, id), job)
}

pub fn State.put_job(edit self, show_id: Str, id: Str, take job: SavedJob) {
  @jobs.put((show_id, id), job)
}

pub fn State.remove_job(edit self, show_id: Str, id: Str) { @jobs.remove((show_id, id)) }

pub fn State.remove_show(edit self, id: Str) {
  for key in @jobs.keys_in(:under(id)) { @remove_unfinished_job(key) }
  @shows.remove(id)
}

pub fn State.remove_segment(edit self, show_id: Str, segment_id: Str) {
  for key in @jobs.keys_in(:under(show_id)) {
    if @jobs.get(key)?.segment_id == segment_id { @remove_unfinished_job(key) }
  }

  _ = @shows.update(show_id, show => show.segments.retain(segment => segment.id != segment_id))
}

fn State.remove_unfinished_job(edit self, key: (Text, Text)) {
  if @jobs.get(key)?.tick is not none {
    fail calls.invalid("A stagehand has finished work for it, so it can't be deleted.")
  }

  @jobs.remove(key)
}
