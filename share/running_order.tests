pub fn segment(title: Title, minutes: Minutes, area_id: Text?) -> Segment {
  Segment { id: title, title, minutes, area_id }
}

// The crew are called for 06:30, and the show starts at 07:00.
pub fn at_seven(segments: List<Segment>) -> RunningOrder {
  RunningOrder { crew_call: 390, on_air: 420, segments }
}

fn windows(order: RunningOrder) -> List<Text> {
  List.filled_by(order.segments.size, i => order.window(i).label())
}

test "a window runs from the area's last use, or else from the crew call" {
  order = at_seven([
    segment("Headlines", 5, "sofa"),
    segment("Pancakes", 8, "kitchen"),
    segment("Papers", 6, "sofa"),
    segment("Break", 3, none),
    segment("Curry", 7, "kitchen"),
    segment("Goodbye", 2, "sofa"),
  ])

  expect windows(order)
    == ["06:30–07:00", "06:30–07:05", "07:05–07:13", "06:30–07:19", "07:13–07:22", "07:19–07:29"]
  expect order.broadcast().label() == "07:00–07:31"
}

test "segments that follow each other in one area have no time between them" {
  order = at_seven([segment("Pancakes", 8, "kitchen"), segment("Curry", 7, "kitchen")])
  expect order.window(1).minutes() == 0
}

test "one break doesn't close another's window" {
  order = at_seven([segment("Break", 3, none), segment("Tape", 4, none)])
  expect windows(order) == ["06:30–07:00", "06:30–07:03"]
}

test "a show with no segments ends as it starts" {
  expect at_seven([]).broadcast().label() == "07:00–07:00"
}
