// One show has the studio at a time. Those that an earlier release saved may still overlap.
part of state

// Another show that has the studio. `held` says on what day, and at what times.
pub data Overlap { key id: Text, title: Text, held: Text }

pub fn State.overlaps_of(self, crew: Crew, id: Str) -> List<Overlap> {
  // A page that's sent none of these gives its stagehands the all-clear.
  claim if succeeds {
    every other_id: Text {
      every minute: Int {
        if other_id != id and @holds(id, minute) and @holds(other_id, minute) {
          any it in result { it.id == other_id }
        }
      }
    }
  }

  @shows_during(@show(crew, id).shown().hold())
    .filter(it => it.id != id)
    .map(it => Overlap { id: it.id, title: it.details.title, held: it.label() })
}

pub data OnAir { id: Text, title: Text }

// The show that's being called, unless that's this one.
pub fn State.other_on_air(self, _crew: Crew, id: Str) -> OnAir? {
  claim every other_id: Text {
    if other_id != id and @is_on_air(other_id) { result is not none }
  }

  ids = @shows.all_with_key(it => it.on_air, on_air_key).keys()
  other_id = try ids.first_where(it => it != id)
  title =
    @shows.read(other_id, it => it.details.title) else panic("an index only has rows that exist")
  OnAir { id: other_id, title }
}

// Refuses to save `show` under `id` if it would share a minute that it doesn't share already.
fn State.check_studio_is_free(self, id: Str, show: SavedShow) {
  claim if succeeds {
    every other_id: Text {
      every minute: Int {
        if other_id != id and show.shown().holds(minute) and @holds(other_id, minute) {
          @holds(id, minute)
        }
      }
    }
  }

  wanted = show.shown().hold()
  had = @shows.get(id)?.shown().hold() else Span { from: 0, until: 0 }
  others = @shows_during(wanted).filter(it => it.id != id)
  other = others.first_where(it => not had.contains(it.hold.shared_with(wanted))) else return
  fail calls.invalid(
    "“{other.details.title}” has the studio on {other.label()}. Shows can't overlap."
  )
}

data Holder { id: Text, details: ShowDetails, hold: Span }

// The shows that hold any minute of `span`, earliest first.
fn State.shows_during(self, span: Span) -> List<Holder> {
  claim every id: Text {
    every minute in span.from..span.until {
      if @holds(id, minute) {
        any it in result { it.id == id and it.hold.from <= minute < it.hold.until }
      }
    }
  }

  ids = Set.of(days_in(span).flat_map(day => @show_ids_on(day)))
  var found = List<Holder>()
  for id in ids {
    invariant every seen in ids {
      every minute in span.from..span.until {
        if not _rest.has(seen) and @holds(seen, minute) {
          any it in found { it.id == seen and it.hold.from <= minute < it.hold.until }
        }
      }
    }

    show = @shows.get(id) else panic("an index only has rows that exist")
    hold = show.shown().hold()
    if hold.shared_with(span).minutes() > 0 {
      found.push(Holder { id, details: show.details, hold })
    }
  }

  found.sorted_by(it => it.hold.from)
}

fn State.show_ids_on(self, day: Int) -> List<Text> {
  claim every id: Text {
    every minute: Int {
      if @holds(id, minute) and minute.floor_div(minutes_per_day) == day { result.has(id) }
    }
  }

  @shows.all_with_key(it => it.day, day).keys()
}

// The number of each day that has a minute of `span`.
fn days_in(span: Span) -> List<Int> {
  claim every minute in span.from..span.until { result.has(minute.floor_div(minutes_per_day)) }

  (first, end) = (span.from.floor_div(minutes_per_day), span.until.ceil_div(minutes_per_day))
  var days = List<Int>()
  for day in first..end {
    invariant every earlier in first..day { days.has(earlier) }

    days.push(day)
  }

  days
}

fn Holder.label(self) -> Text {
  days_later = @hold.until.floor_div(minutes_per_day) - @details.date.day_number()
  ending: Text = match days_later {
    0 => ""
    1 => " the next day"
    else => ", ending {days_later} days later"
  }

  "{zone.format("%-d %B %Y", @details.date.start_of_day())}, {@hold.label()}{ending}"
}
