// What the rules ask about a change to a show. `was` is none for a new show, and `now` is none for
// one that has been deleted.
part of state

fn differs_only_in_calling(was: SavedShow?, now: SavedShow?) -> Bool {
  was is some(before)
    and now is some(after)
    and after == SavedShow { ..before, calling: after.calling }
}

fn keeps_published_changes(was: SavedShow?, now: SavedShow?) -> Bool {
  earlier = was?.published_changes else return true
  later = now?.published_changes else return true
  earlier.size <= later.size and later[..earlier.size] == earlier
}

// This doesn't ask `calling.objection`, which it's checking.
fn keeps_the_record(was: SavedShow?, now: SavedShow?) -> Bool {
  before = was else return now?.calling.presses.is_empty() != false
  after = now else return before.calling.presses.is_empty()
  if before.calling == after.calling {
    return before.calling.presses.is_empty() or has_same_past(before, after)
  }

  differs_only_in_calling(was, now)
    and (adds_one_press(before.calling, after.calling)
      or adds_one_press(after.calling, before.calling))
}

fn adds_one_press(shorter: Calling, longer: Calling) -> Bool {
  longer.presses.size == shorter.presses.size + 1
    and longer.presses[..shorter.presses.size] == shorter.presses
    and (shorter.presses.is_empty() or longer.planned_end == shorter.planned_end)
}

// Each press is still for the same segment in the same area, or still ends the show.
fn has_same_past(before: SavedShow, after: SavedShow) -> Bool {
  was = before.segments.filter(it => not it.is_standby)
  now = after.segments.filter(it => not it.is_standby)
  for i in 0..before.calling.presses.size {
    if was.get(i)?.id != now.get(i)?.id or was.get(i)?.area_id != now.get(i)?.area_id {
      return false
    }
  }

  before.details.date == after.details.date
    and before.details.crew_call == after.details.crew_call
    and before.details.on_air == after.details.on_air
}
