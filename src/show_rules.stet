// What the rules ask about a change to a show. `was` is none for a new show, and `now` is none for
// one that has been deleted.
part of state

fn differs_only_in_calling(was: SavedShow?, now: SavedShow?) -> Bool {
  was is some(before)
    and now is some(after)
    and after == SavedShow { ..before, calling: after.calling }
}
