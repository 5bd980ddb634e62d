// Where each minute goes on the timeline. It's as wide as its titles need, and scrolls.
import ../../share/plan { Setup }
import ../../share/running_order { RunningOrder }
import ../../share/spans { Span }

// These are in pixels, at the usual size of text. However long the crew have before the show, that
// takes just `lead_in_width`.
const lead_in_width = 90.0
const least_show_width = 810.0
const least_minute_width = 8.0
const mark_width = 81.0

// Past this, a title stretches just its own segment, so that it doesn't make the whole show vast.
const roomy_minute_width = 24.0

// A show that nobody ends goes on for ever, so a segment is drawn no longer than any can be
// planned.
const most_minutes_drawn = 240

// The lead-in, or one segment.
data Piece { segment_id: Text?, span: Span, left: F64, width: F64 }

pub type TimeScale { pieces: List<Piece>, minute_width: F64, pub readonly width: F64 }

// These are percentages of the timeline's width.
pub data Place { left: F64, width: F64 }

pub fn TimeScale.new(order: RunningOrder, setups: [Setup]) -> TimeScale {
  minutes = setups.map(it => F64(min(it.airtime.minutes(), most_minutes_drawn)))
  needs = setups.map(it => title_width(it.segment.title))
  var minute_width = max(least_minute_width, least_show_width / max(1.0, minutes.sum()))
  for i, needed in needs {
    if minutes[i] > 0.0 {
      minute_width = max(minute_width, min(needed / minutes[i], roomy_minute_width))
    }
  }

  lead_in = Span { from: order.crew_call, until: order.broadcast().from }
  var left = if lead_in.minutes() > 0 { lead_in_width } else { 0.0 }
  var pieces: List<Piece> = [Piece { segment_id: none, span: lead_in, left: 0.0, width: left }]
  for i, setup in setups {
    width = max(minutes[i] * minute_width, needs[i])
    pieces.push(Piece { segment_id: setup.segment.id, span: setup.airtime, left, width })
    left += width
  }

  TimeScale { pieces, minute_width, width: left }
}

// Enough for the title on two lines in a wide bold face, with its padding.
fn title_width(title: Str) -> F64 {
  words = title.words().list().map(word => {
    var width = 4.0
    for c in word.chars { width += letter_width(c) }
    width
  })

  var narrowest = words.sum()
  for i in 1..words.size {
    narrowest = min(narrowest, max(words[..i].sum(), words[i..].sum()))
  }

  narrowest + 8.0
}

table letter_width(c: Char) -> F64 {
  'm' or 'w'             => 12.0
  'a'..='z' or '0'..='9' => 8.2
  '!'..='~'              => 12.7
  else                   => 16.0
}

// A segment that lasted no time still has a width. A minute starts after it, and ends before it.
pub fn TimeScale.left(self, minute: Int) -> F64 {
  piece = @pieces[max(0, @pieces.partition_point(it => it.span.from <= minute) - 1)]
  @percent(if minute >= piece.span.until { piece.left + piece.width } else { piece.at(minute) })
}

fn TimeScale.right(self, minute: Int) -> F64 {
  piece = @pieces.get(@pieces.partition_point(it => it.span.until < minute)) else return 100.0
  @percent(piece.at(minute))
}

fn Piece.at(self, minute: Int) -> F64 {
  if minute <= @span.from { return @left }
  @left + @width * F64(minute - @span.from) / F64(@span.minutes())
}

fn TimeScale.percent(self, pixels: F64) -> F64 { 100.0 * pixels / @width }

pub fn TimeScale.place(self, span: Span) -> Place {
  left = @left(span.from)
  Place { left, width: max(0.0, @right(span.until) - left) }
}

pub fn TimeScale.place_of(self, segment_id: Str) -> Place {
  piece = @pieces.first_where(it => it.segment_id == segment_id) else panic("it's on the timeline")
  Place { left: @percent(piece.left), width: @percent(piece.width) }
}

// The times to label.
pub fn TimeScale.marks(self) -> List<Int> {
  step = [5, 10, 15, 30].first_where(it => F64(it) * @minute_width >= mark_width) else 60
  lead_in = @pieces[0].span
  var marks: List<Int> = if lead_in.minutes() > 0 { [lead_in.from] } else { [] }
  for Piece { span, .. } in @pieces[1..] {
    if span.minutes() > most_minutes_drawn {
      marks.push(span.from)
      continue
    }

    var minute = lead_in.until + (span.from - lead_in.until).ceil_div(step) * step
    while minute < span.until {
      marks.push(minute)
      minute += step
    }
  }

  marks
}
