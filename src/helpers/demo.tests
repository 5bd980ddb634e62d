// A realistic morning, for looking at the screens with `stet eval` (see README.md).
import ../account { signed_in }
import ../areas
import ../people { invited }
import ../shows
import ./sample { Sample }
import ./sample_shows { morning_of }

pub fn demo_show() -> Sample {
  producer = signed_in("producer")
  for name in ["Sofa", "Kitchen", "Stage", "News desk"] {
    _ = producer.send(Server.areas.add(name))
  }

  id = producer.send(Server.shows.create(morning_of("2027-03-02")))
  (manager, _) = invited("Fran", :floor_manager)
  ((sam, sam_id), (jo, jo_id), (_, priya_id)) = (invited("Sam"), invited("Jo"), invited("Priya"))
  show = Sample { id, producer, manager, sam, jo }

  show.add_segment("Good morning", 4, "Sofa")
  show.add_segment("Headlines", 6, "News desk")
  show.add_segment("Five-minute pancakes", 8, "Kitchen")
  show.add_segment("Break", 3, "")
  show.add_segment("Desk yoga", 6, "Stage")
  show.add_segment("Rescue puppies", 9, "Sofa")
  show.add_segment("Weeknight curry", 9, "Kitchen")
  show.add_segment("Weather and travel", 4, "News desk")
  show.add_segment("The Larks, live", 6, "Stage")
  show.add_segment("Book club", 5, "Sofa")

  show.add_job("Good morning", "Set mugs and flowers", 5, jo_id)
  show.add_job("Five-minute pancakes", "Heat the griddle", 10, sam_id)
  show.add_job("Five-minute pancakes", "Lay out toppings", 6, jo_id)
  show.add_job("Desk yoga", "Place desk and mats", 8, priya_id)
  show.add_job("Rescue puppies", "Put up the puppy pen", 10, jo_id)
  show.add_job("Weeknight curry", "Clear and wipe the hob", 6, sam_id)
  show.add_job("Weeknight curry", "Swap in the big pans", 3, sam_id)
  show.add_job("Weeknight curry", "Lay out spices", 6, jo_id)
  show.add_job("The Larks, live", "Strike the yoga set", 4, priya_id)
  show.add_job("The Larks, live", "Roll on the drum riser", 10, priya_id)
  show.add_job("The Larks, live", "Line check", 8, sam_id)
  show.add_job("Book club", "Strike the pen and vacuum", 9, jo_id)

  sam.send(show.ticking("Heat the griddle", true))
  for title in ["Set mugs and flowers", "Lay out toppings"] { jo.send(show.ticking(title, true)) }
  show
}
