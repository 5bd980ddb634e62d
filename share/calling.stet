// The button that calls a show, and what pressing it or Back does to the record.
import time
import ./running_order { Segment }
import ./show { Calling, Show, ShowDetails }
import ./spans { ClockMinute }

// What a press was meant for. `next_id` is none if it was to end the show.
pub data Prompt { turn: Int, day: time.Date, next_id: Text? }

pub fn Prompt.new(show: Show) -> Prompt {
  Prompt { turn: show.calling.turn, day: show.details.date, next_id: next_segment(show)?.id }
}

pub fn next_segment(show: Show) -> Segment? {
  claim result == show.segments.filter(it => not it.is_standby).get(show.calling.presses.size)

  show.running_order().segments.get(show.calling.presses.size)
}

pub fn offers_press(show: Show, minute: ClockMinute) -> Bool {
  if show.is_called() { return show.is_on_air() }
  order = show.running_order()
  not order.segments.is_empty() and order.crew_call <= minute < order.broadcast().until
}

pub fn after_press(show: Show, minute: ClockMinute) -> Calling {
  Calling { presses, planned_end, turn } = show.calling
  Calling {
    presses: presses + [max(minute, presses.last() else minute)],
    planned_end: if presses.is_empty() {
      show.running_order().broadcast().until
    } else {
      planned_end
    },
    turn: turn + 1,
  }
}

pub fn after_back(show: Show) -> Calling {
  require show.is_called()

  Calling { presses, planned_end, turn } = show.calling
  Calling { presses: presses[..presses.size - 1], planned_end, turn: turn + 1 }
}

// Why `show` can't be changed into `after`, if that would alter what has gone out.
pub fn objection(show: Show, after: Show) -> Text? {
  if not show.is_called() { return none }
  if after.details != ShowDetails { ..show.details, title: after.details.title } {
    return "The show has gone on air, so its day and times can't be changed."
  }

  kept = presses_kept(show, after)
  if kept == show.calling.presses.size { return none }
  started = show.running_order().segments.get(kept) else return nothing_after_the_end
  "“{started.title}” has started, so it can't be moved, dropped or given another area, and nothing can go ahead of it."
}

pub const nothing_after_the_end = "The show has ended, so nothing can be added or put back."

// How many of the first presses would still be for the same segments, in the same areas.
pub fn presses_kept(show: Show, after: Show) -> Size {
  spec then = show.segments.filter(it => not it.is_standby)
  spec later = after.segments.filter(it => not it.is_standby)
  claim result <= show.calling.presses.size
  claim every i in 0..result {
    then.get(i)?.id == later.get(i)?.id and then.get(i)?.area_id == later.get(i)?.area_id
  }

  (was, now) = (show.running_order().segments, after.running_order().segments)
  for i in 0..show.calling.presses.size {
    if was.get(i)?.id != now.get(i)?.id or was.get(i)?.area_id != now.get(i)?.area_id { return i }
  }

  show.calling.presses.size
}
