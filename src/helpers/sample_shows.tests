// The shows that scenes start from.
import time
import server/scenarios { move_clock }
import ../../share/running_order { Title }
import ../../share/show { ShowDetails }
import ../account { signed_in }
import ../areas
import ../people { invited }
import ../shows
import ./clock { set_clock }
import ./sample { Sample }

pub fn morning_of(date: Str) -> ShowDetails {
  ShowDetails {
    title: "Morning",
    date: time.Date.parse(date) else never,
    crew_call: time.TimeOfDay.of(6, 30, 0) else never,
    on_air: time.TimeOfDay.of(7, 0, 0) else never,
  }
}

pub fn timed(title: Title, date: Str, crew_call: Str, on_air: Str) -> ShowDetails {
  ShowDetails {
    title,
    date: time.Date.parse(date) else never,
    crew_call: time.TimeOfDay.parse(crew_call) else never,
    on_air: time.TimeOfDay.parse(on_air) else never,
  }
}

// The studio and its crew, with a show that has no segments yet.
pub fn empty_show(details: ShowDetails) -> Sample {
  producer = signed_in("producer")
  for name in ["Sofa", "Kitchen", "Stage"] { _ = producer.send(Server.areas.add(name)) }
  id = producer.send(Server.shows.create(details))
  ((manager, _), (sam, _), (jo, _)) =
    (invited("Fran", :floor_manager), invited("Sam"), invited("Jo"))
  Sample { id, producer, manager, sam, jo }
}

// It holds the studio from 06:00 to 08:00 on 1 March, which the clock is put back to be ahead of.
pub fn early_show() -> Sample {
  move_clock(-24h)
  sample = empty_show(timed("Early", "2027-03-01", "06:00", "07:00"))
  sample.add_segment("Pancakes", 60, "Kitchen")
  sample
}

// "Morning" is tomorrow, so the clock plays no part in it. The kitchen is free from 07:08 to 07:18,
// and the stage from 07:12 to 07:25.
pub fn tuesday_show() -> Sample {
  sample = empty_show(morning_of("2027-03-02"))
  (sam_id, jo_id) = (sample.id_of("Sam"), sample.id_of("Jo"))
  sample.add_segment("Pancakes", 8, "Kitchen")
  sample.add_segment("Yoga", 4, "Stage")
  sample.add_segment("Papers", 6, "Sofa")
  sample.add_segment("Curry", 7, "Kitchen")
  sample.add_segment("Band", 5, "Stage")
  sample.add_job("Band", "Tune the drums", 5, sam_id)
  sample.add_job("Curry", "Clear the hob", 4, sam_id)
  sample.add_job("Curry", "Lay out spices", 5, jo_id)
  sample
}

// "Showtime" is today, with cuts planned for 07:00, 07:10, 07:20, 07:30 and 07:35. The clock is put
// back to just before its crew call.
pub fn show_to_call() -> Sample {
  set_clock("05:50")
  sample = empty_show(timed("Showtime", "2027-03-01", "06:00", "07:00"))
  _ = sample.producer.send(Server.areas.add("Desk"))
  sample.add_segment("Puppies", 5, "Sofa")
  sample.add_segment("Pancakes", 10, "Kitchen")
  sample.add_segment("Chat", 10, "Sofa")
  sample.add_segment("Curry", 10, "Kitchen")
  sample.add_segment("Weather", 5, "Desk")
  sample.producer.send(sample.publishing("Puppies", :drop))
  sample.add_job("Curry", "Clear the hob", 6, sample.id_of("Sam"))
  sample.add_job("Curry", "Big pans", 3, sample.id_of("Sam"))
  sample.add_job("Chat", "Mugs", 4, sample.id_of("Jo"))
  sample
}

// "Daybreak" is today too, from 07:00 to 07:30, and has Priya as a third stagehand. The kitchen is
// free from 07:10 to 07:20, and the desk from 07:05 to 07:25.
pub fn full_crew_show(has_standby: Bool = true) -> Sample {
  set_clock("05:50")
  sample = empty_show(timed("Daybreak", "2027-03-01", "06:00", "07:00"))
  (sam_id, (_, priya_id)) = (sample.id_of("Sam"), invited("Priya"))
  _ = sample.producer.send(Server.areas.add("Desk"))
  sample.add_segment("Headlines", 5, "Desk")
  sample.add_segment("Pancakes", 5, "Kitchen")
  sample.add_segment("Chat", 10, "Sofa")
  sample.add_segment("Curry", 5, "Kitchen")
  sample.add_segment("Weather", 5, "Desk")
  sample.add_job("Curry", "Clear the hob", 6, sam_id)
  sample.add_job("Curry", "Big pans", 3, sam_id)
  if has_standby {
    sample.add_segment("Puppies", 5, "Sofa")
    sample.producer.send(sample.publishing("Puppies", :drop))
    sample.add_job("Puppies", "Pen", 4, sam_id)
  }

  sample.add_job("Weather", "Weather map", 8, sample.id_of("Jo"))
  sample.add_job("Chat", "Mugs", 4, priya_id)
  sample
}

// Its crew are called for the minute at which `show_to_call` is planned to end.
pub fn late_show(after: Sample) -> Sample {
  late = after.another(timed("Late", "2027-03-01", "07:35", "08:00"))
  late.add_segment("Waffles", 10, "Kitchen")
  late.add_job("Waffles", "Irons", 5, late.id_of("Sam"))
  late
}
