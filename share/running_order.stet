// When each segment is on camera, and when its area is free to be set up.
import ./spans { ClockMinute, MinuteOfDay, Minutes, Span }

// Far more than a morning has room for. It bounds the work of planning a show.
pub const max_segments = 200

pub type Title = Text
  where not it.is_blank() and it.char_count() <= 80, "Enter a title of up to 80 characters."

// A segment with no area, such as a break or a tape, leaves the whole studio free. One that's on
// standby has been dropped from the show, but keeps its jobs in case it comes back.
pub data Segment {
  key id: Text,
  title: Title,
  minutes: Minutes,
  area_id: Text?,
  is_standby: Bool = false,
}

// The parts of a segment that the producer types in.
pub data SegmentDetails { title: Title, minutes: Minutes, area_id: Text? }

pub fn Segment.details(self) -> SegmentDetails {
  SegmentDetails { title: @title, minutes: @minutes, area_id: @area_id }
}

pub fn Segment.shares_area_with(self, other: Segment) -> Bool {
  claim result == (@area_id is some(mine) and other.area_id is some(theirs) and mine == theirs)

  @area_id is not none and @area_id == other.area_id
}

// When each segment really started, in order. One press more than there are segments ends the show.
pub type Presses = List<ClockMinute> where it.is_sorted()

// The segments that go out, one straight after another. `overrun` is how far past its planned
// length the one on air has gone.
pub data RunningOrder {
  crew_call: MinuteOfDay,
  on_air: MinuteOfDay,
  segments: List<Segment>,
  presses: Presses = [],
  overrun: Size = 0,
} where crew_call <= on_air and (presses.is_empty() or crew_call <= presses[0])

pub fn RunningOrder.start(self, index: Size) -> Int {
  require index <= @segments.size

  if index < @presses.size { return @presses[index] }
  latest = @presses.last() else return @on_air + @segments[..index].sum(it => it.minutes)
  latest + @overrun + @segments[@presses.size - 1..index].sum(it => it.minutes)
}

pub fn RunningOrder.broadcast(self) -> Span {
  Span { from: @start(0), until: @start(@segments.size) }
}

// The segment that has been called, and whose following press hasn't come.
pub fn RunningOrder.called_segment(self) -> read Segment? {
  if @presses.is_empty() { none } else { @segments.get(@presses.size - 1) }
}

pub fn RunningOrder.airtime(self, index: Size) -> Span {
  require index < @segments.size
  claim if index >= @presses.size { result.until - result.from == @segments[index].minutes }
  claim if index == 0 and @presses.is_empty() { result.from == @on_air }
  claim result.from == @start(index) and result.until == @start(index + 1)

  Span { from: @start(index), until: @start(index + 1) }
}

// The last segment before this one that comes from the same area.
pub fn RunningOrder.previous_use(self, index: Size) -> Size? {
  require index < @segments.size

  @segments[..index].find_last_where(other => other.shares_area_with(@segments[index]))
}

// When a segment's area can be set up for it.
pub fn RunningOrder.window(self, index: Size) -> Span {
  require index < @segments.size

  // The cameras are elsewhere for all of it.
  claim every i in 0..@segments.size {
    if @segments[i].shares_area_with(@segments[index]) {
      @start(i + 1) <= result.from or result.until <= @start(i)
    }
  }

  // It's as long as it can be, since it reaches back to the area's last use or to the crew call.
  claim @crew_call <= result.from <= result.until and result.until == @start(index)
  claim result.from == @crew_call or any i in 0..index {
    @segments[i].shares_area_with(@segments[index]) and result.from == @start(i + 1)
  }

  from = if @previous_use(index) is some(previous) { @start(previous + 1) } else { @crew_call }
  Span { from, until: @start(index) }
}
