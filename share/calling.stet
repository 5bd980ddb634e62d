// The button that calls a show, and what pressing it or Back does to the record.
import time
import ./episode { Calling, Show }
import ./running_order { Segment }
import ./spans { ClockMinute }

// What a press was meant for. `next_id` is none if it was to end the show.
pub data Prompt { turn: Int, day: time.Date, next_id: Text? }

pub fn Prompt.new(show: Show) -> Prompt {
  Prompt { turn: show.calling.turn, day: show.details.date, next_id: next_segment(show)?.id }
}

pub fn next_segment(show: Show) -> Segment? {
  claim result == show.segments.filter(it => not it.is_standby).get(show.calling.presses.size)

  show.running_order().segments.get(show.calling.presses.size)
}

pub fn offers_press(show: Show, minute: ClockMinute) -> Bool {
  if show.is_called() { return show.is_on_air() }
  order = show.running_order()
  not order.segments.is_empty() and order.crew_call <= minute < order.broadcast().until
}

pub fn after_press(show: Show, minute: ClockMinute) -> Calling {
  Calling { presses, planned_end, turn } = show.calling
  Calling {
    presses: presses + [max(minute, presses.last() else minute)],
    planned_end: if presses.is_empty() {
      show.running_order().broadcast().until
    } else {
      planned_end
    },
    turn: turn + 1,
  }
}

pub fn after_back(show: Show) -> Calling {
  require show.is_called()

  Calling { presses, planned_end, turn } = show.calling
  Calling { presses: presses[..presses.size - 1], planned_end, turn: turn + 1 }
}
