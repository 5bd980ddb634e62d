// Where each minute goes on the timeline, as a percentage of its width.
import ../../share/running_order { RunningOrder }
import ../../share/spans { Span }

// However long the crew have before the show, that takes just this much of the width.
const lead_in_width = 10.0

pub data TimeScale { crew_call: Int, broadcast: Span }

pub fn TimeScale.new(order: RunningOrder) -> TimeScale {
  TimeScale { crew_call: order.crew_call, broadcast: order.broadcast() }
}

pub fn TimeScale.left(self, minute: Int) -> F64 {
  lead_in = Span { from: @crew_call, until: @broadcast.from }
  start = if lead_in.minutes() > 0 { lead_in_width } else { 0.0 }
  start * part_of(lead_in, minute) + (100.0 - start) * part_of(@broadcast, minute)
}

pub fn TimeScale.width(self, span: Span) -> F64 { @left(span.until) - @left(span.from) }

// The times to label.
pub fn TimeScale.marks(self) -> List<Int> {
  step = [5, 10, 15, 30].first_where(it => @broadcast.minutes() <= it * 10) else 60
  count = @broadcast.minutes().ceil_div(step)
  on_air = List.filled_by(count, i => @broadcast.from + i * step)
  if @crew_call < @broadcast.from { [@crew_call] + on_air } else { on_air }
}

// How much of the span has gone by at that minute, from 0 to 1.
fn part_of(span: Span, minute: Int) -> F64 {
  if minute <= span.from { return 0.0 }
  if minute >= span.until { return 1.0 }
  F64(minute - span.from) / F64(span.minutes())
}

test "the show fills the timeline if the crew are called as it starts" {
  scale = TimeScale { crew_call: 420, broadcast: Span { from: 420, until: 480 } }
  expect [420, 450, 480].map(minute => scale.left(minute)) == [0.0, 50.0, 100.0]
  expect scale.marks() == [420, 430, 440, 450, 460, 470]
}
