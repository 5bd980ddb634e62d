// The studio's areas, which every show shares.
import calls { Edit, Seen }
import unicode
import server/backend { Tx, User }
import ../share/studio { Area, AreaName, hue_count, off_set }
import ./state { SavedArea, State }

export query list(user: User, db: State) -> List<Area> { db.all_areas(state.viewer(user)) }

export mutation add(edit db: State, edit tx: Tx, name: AreaName) -> Text {
  others = db.all_areas(state.permit(tx, :arrange_studio))
  check_is_new(name, others)
  id = tx.new_id()
  db.put_area(id, SavedArea { name, hue: least_used_hue(others) })
  id
}

export mutation rename(edit db: State, edit tx: Tx, id: Text, change: Edit<AreaName>) -> AreaName {
  crew = state.permit(tx, :arrange_studio)
  area = db.area(crew, id)
  name = change.over(area.name)
  check_is_new(name, db.all_areas(crew).filter(other => other.id != id))
  db.put_area(id, SavedArea { ..area, name })
  name
}

export mutation remove(edit db: State, edit tx: Tx, seen: Seen<Area>) {
  crew = state.permit(tx, :arrange_studio)
  id = seen.value.id
  SavedArea { name, hue } = db.area(crew, id)
  seen.check_unchanged(Area { id, name, hue })
  uses = db.count_shows_in(crew, id)
  if uses > 0 {
    fail calls.invalid(
      "{name} is used in {uses.with_noun("show", "shows")}, so it can't be removed."
    )
  }

  db.remove_area(id)
}

// Two areas with one name would each get windows while the other is on camera.
fn check_is_new(name: Str, others: [Area]) {
  if (others + [off_set]).first_where(it => as_read(it.name) == as_read(name)) is some(twin) {
    fail calls.invalid("There's already an area called {twin.name}.", field: "name")
  }
}

// A page draws a run of spaces as one, and some characters not at all.
fn as_read(name: Str) -> Text {
  var visible = ""
  for c in unicode.nfkc(name).chars {
    if not unicode.is_default_ignorable(c) { visible.push_char(c) }
  }

  unicode.name_key(visible.words().list().join(" "))
}

fn least_used_hue(areas: [Area]) -> Int {
  hues = List.filled_by(hue_count, i => i + 1)
  hues.min_by(hue => areas.count(area => area.hue == hue)) else panic("there are several hues")
}
