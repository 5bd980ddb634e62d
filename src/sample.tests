// The show that most scenes start from.
import time
import server/scenarios { TestClient }
import ../share/episode { ShowDetails }
import ../share/running_order { SegmentDetails, Title }
import ../share/spans { Minutes }
import ./account { signed_in }
import ./areas
import ./segments
import ./shows { Board }

pub data Sample { producer: TestClient, id: Text }

// A scene starts on Monday, March 1, 2027.
pub fn morning_of(date: Str) -> ShowDetails {
  ShowDetails {
    title: "Daybreak",
    date: time.Date.parse(date) else never,
    crew_call: time.TimeOfDay.of(6, 30, 0) else never,
    on_air: time.TimeOfDay.of(7, 0, 0) else never,
  }
}

// Tuesday's show. The kitchen is free from 07:08 to 07:18, and the stage from 07:12 to 07:25.
pub fn sample_show() -> Sample {
  producer = signed_in("producer")
  for name in ["Sofa", "Kitchen", "Stage"] { _ = producer.send(Server.areas.add(name)) }
  id = producer.send(Server.shows.create(morning_of("2027-03-02")))
  sample = Sample { producer, id }
  sample.add_segment("Pancakes", 8, "Kitchen")
  sample.add_segment("Yoga", 4, "Stage")
  sample.add_segment("Papers", 6, "Sofa")
  sample.add_segment("Curry", 7, "Kitchen")
  sample.add_segment("Band", 5, "Stage")
  sample
}

pub fn Sample.board(self) -> Board { @producer.send(Server.shows.board(@id)) }

pub fn Sample.titles(self) -> List<Text> { @board().show.segments.map(it => Text(it.title)) }

pub fn Sample.area_id(self, name: Str) -> Text? {
  @board().areas.first_where(area => area.name == name)?.id
}

pub fn Sample.add_segment(self, title: Title, minutes: Minutes, area: Str) {
  details = SegmentDetails { title, minutes, area_id: @area_id(area) }
  _ = @producer.send(Server.segments.add(@id, details))
}
