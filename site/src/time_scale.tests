import ../../share/plan
import ../../share/running_order { Presses, Segment, Title }
import ../../share/spans { Minutes }

fn scale_of(segments: [(Title, Minutes)], presses: Presses = [], overrun: Size = 0) -> TimeScale {
  order = RunningOrder {
    crew_call: 420,
    on_air: 420,
    segments: segments.map(((title, minutes)) => Segment {
      id: title,
      title,
      minutes,
      area_id: none,
    }),
    presses,
    overrun,
  }

  TimeScale(order, plan.setups(order, []))
}

test "the show fills the timeline if the crew are called as it starts" {
  scale = scale_of([("Chat", 60)])
  expect [420, 450, 480].map(minute => scale.left(minute)) == [0.0, 50.0, 100.0]
  expect scale.marks() == [420, 430, 440, 450, 460, 470]
}

test "a segment that lasted no time has room for its title, between the windows on each side" {
  scale = scale_of([("Chat", 10), ("Quiz", 5), ("Band", 10)], [420, 430, 430])
  quiz = scale.place_of("Quiz")
  expect (quiz.width * scale.width / 100.0).round() == title_width("Quiz").round()
  expect scale.place(Span { from: 420, until: 430 }).width == quiz.left
  expect scale.place(Span { from: 430, until: 440 }).left == scale.place_of("Band").left
  expect scale.place(Span { from: 430, until: 430 }).width == 0.0
}

test "a show that nobody ends doesn't grow for ever" {
  scale = scale_of([("Chat", 10), ("Band", 10)], [420], each(1440, 5_000_000_000))
  expect scale.width == 2000.0 and scale.marks().size <= 3
}
