import server/scenarios { kill, start }
import ../share/running_order { SegmentDetails }
import ../share/show { Calling }
import ./helpers/race { race }
import ./helpers/sample { Sample, deleting_show }
import ./helpers/sample_shows { late_show, show_to_call, timed }
import ./main { play }
import ./shows

with scenarios

test "a stagehand is refused each press, and Back" {
  play(() => {
    show = show_to_call()
    for at in ["07:00", "07:10", "07:20", "07:30", "07:35"] {
      expect show.sam.send(show.pressing(at)) fails e and e.kind is :forbidden
      show.producer.send(show.pressing(at))
      expect show.sam.send(show.taking_back()) fails e and e.kind is :forbidden
    }

    expect show.producer.send(show.pressing("07:36")) fails e and e.message == "The show has ended."
  })
}

test "a show goes on air from its crew call until its planned end, if it has a segment to air" {
  play(() => {
    show = show_to_call()
    bare = show.another(timed("Bare", "2027-03-02", "06:00", "07:00"))
    bare.add_segment("Spare", 5, "Sofa")
    bare.producer.send(bare.publishing("Spare", :drop))
    for call in [show.pressing("05:59"), show.pressing("07:35"), bare.pressing("06:30")] {
      expect show.manager.send(call) fails e and e.message.contains("between its crew call and")
    }

    at = each("06:00", "07:34")
    show.press_at([at])
    expect show.presses() == [at] and show.board().show.calling.planned_end == 7 * 60 + 35
  })
}

test "two presses for the same segment count once, and a slow clock gets the last press's minute" {
  play(() => {
    show = show_to_call()
    show.press_at(["07:02"])
    next = show.pressing("07:01")
    won = race([(copy show.producer, copy next), (copy show.manager, next)])
    expect won[0] != won[1] and show.presses() == ["07:02", "07:02"]
    kill()
    start([])
    expect show.presses() == ["07:02", "07:02"]
  })
}

test "of a press and a Back at once, just one counts" {
  play(() => {
    show = show_to_call()
    show.press_at(["07:00", "07:10"])
    won = race([
      (copy show.producer, show.pressing("07:20")),
      (copy show.manager, show.taking_back()),
    ])
    expect won[0] != won[1] and show.presses().size == if won[0] { 3 } else { 1 }
  })
}

test "a late press or Back is refused, even if the one that overtook it has been undone" {
  play(() => {
    show = show_to_call()
    show.press_at(["07:00"])
    late = each(show.pressing("07:10"), show.taking_back())
    show.press_at(["07:10"])
    show.manager.send(show.taking_back())
    expect show.producer.send(late) fails e and e.message == overtaken
    expect show.presses() == ["07:00"]
  })
}

test "a press is refused if another segment is next, but not if its own has only been edited" {
  play(() => {
    show = show_to_call()
    first = show.pressing("07:00")
    show.producer.send(show.publishing("Puppies", :put_back))
    expect show.manager.send(first) fails e and e.message == overtaken

    show.press_at(["07:00"])
    next = show.pressing("07:05")
    crepes = SegmentDetails { ..show.segment("Pancakes").details(), title: "Crêpes", minutes: 9 }
    show.producer.send(show.revising("Pancakes", crepes))
    show.manager.send(next)

    show.press_at(["07:14", "07:24", "07:34"])
    end = show.pressing("07:39")
    show.add_segment("Goodbye", 1, "Sofa")
    expect show.manager.send(end) fails e and e.message == overtaken
  })
}

test "Go on air is refused if the show has just gone to another day" {
  play(() => {
    show = show_to_call()
    first = show.pressing("07:00")
    show.reschedule(timed("Showtime", "2027-03-02", "06:00", "07:00"))
    expect show.manager.send(first) fails e and e.message == overtaken
  })
}

test "Back takes back every press in turn, and the next Go on air takes the planned end afresh" {
  play(() => {
    show = show_to_call()
    show.sam.send(show.ticking("Big pans", true))
    jobs = show.board().jobs
    times: List<Text> = ["07:00", "07:12", "07:22", "07:31", "07:36"]
    for at in times { show.press_at([at]) }
    for left in reverse 0..5 {
      expect show.board().jobs == jobs
      show.manager.send(show.taking_back())
      expect show.presses() == times[..left]
    }

    expect show.manager.send(show.taking_back()) fails e and e.kind is :invalid
    show.reschedule(timed("Showtime", "2027-03-01", "06:00", "08:00"))
    show.press_at(["08:00"])
    expect show.board().show.calling.planned_end == 8 * 60 + 35
  })
}

test "a copy takes no presses" {
  play(() => {
    show = show_to_call()
    show.press_at(["07:00", "07:12"])
    copying = Server.shows.copy_to(show.id, timed("Showtime", "2027-03-02", "06:00", "07:00"))
    id = show.producer.send(copying)
    expect Sample { ..show, id }.board().show.calling == Calling {}
  })
}

test "what has started stays as it went out, and each refusal says why" {
  play(() => {
    show = show_to_call()
    show.press_at(["07:00", "07:10"])
    before = show.board()
    (chat, weather) = (show.segment("Chat"), show.segment("Weather"))
    in_kitchen = SegmentDetails { ..chat.details(), area_id: show.area_id("Kitchen") }
    for (call, why) in [
      (show.publishing("Pancakes", :move_after(weather.id)), "“Pancakes” has started"),
      (show.publishing("Pancakes", :drop), "“Pancakes” has started"),
      (show.publishing("Chat", :move_after(weather.id)), "“Chat” has started"),
      (show.publishing("Chat", :drop), "“Chat” has started"),
      (show.revising("Chat", in_kitchen), "“Chat” has started"),
      (show.publishing("Weather", :move_before(chat.id)), "nothing can go ahead of it"),
      (deleting_show(before), "has gone on air, so it can't be deleted"),
    ] {
      expect show.producer.send(call) fails e and e.message.contains(why)
    }

    for details in [
      timed("Showtime", "2027-03-02", "06:00", "07:00"),
      timed("Showtime", "2027-03-01", "06:01", "07:00"),
      timed("Showtime", "2027-03-01", "06:00", "07:01"),
      timed("Showtime", "2027-03-01", "08:00", "08:00"),
    ] {
      expect show.reschedule(details) fails e and e.message.contains("its day and times can't")
    }

    expect show.board() == before
    show.reschedule(timed("Sunrise", "2027-03-01", "06:00", "07:00"))
    show.producer.send(show.deleting("Puppies"))
    expect show.board().show.calling == before.show.calling
  })
}

test "after End show nothing is added or put back, but jobs are still ticked" {
  play(() => {
    show = show_to_call()
    show.press_at(["07:00", "07:12", "07:22", "07:31", "07:36"])
    expect show.add_segment("Goodbye", 1, "Sofa") fails e
      and e.message == calling.nothing_after_the_end
    expect show.producer.send(show.publishing("Puppies", :put_back)) fails e
      and e.message == calling.nothing_after_the_end
    show.sam.send(show.ticking("Big pans", true))
  })
}

test "of a press and a reshuffle that drops its segment, just one counts" {
  play(() => {
    show = show_to_call()
    show.press_at(["07:00"])
    won = race([
      (copy show.manager, show.pressing("07:13")),
      (copy show.producer, show.publishing("Chat", :drop)),
    ])
    expect won[0] != won[1] and show.presses().size == if won[0] { 2 } else { 1 }
    expect show.segment("Chat").is_standby == won[1]
  })
}

test "a press puts even a harmless preview out of date" {
  play(() => {
    show = show_to_call()
    show.press_at(["07:00"])
    dropping = show.publishing("Weather", :drop)
    show.press_at(["07:10"])
    expect show.producer.send(dropping) fails e and e.message.contains("since that preview")
  })
}

test "overrunning refuses nothing, but a press or a Back that would put two shows on air is refused" {
  play(() => {
    show = show_to_call()
    late = late_show(show)
    show.press_at(["07:10", "07:20", "07:30", "07:40"])
    expect show.board().overlaps.is_empty() and show.board().other_on_air is none
    expect late.board().overlaps.is_empty() and late.board().other_on_air?.title == "Showtime"
    expect late.press_at(["07:41"]) fails e and e.message.contains("“Showtime” is on air.")
    expect show.add_segment("Goodbye", 1, "Sofa") fails e
      and e.message.contains("“Late” has the studio")

    show.press_at(["07:45"])
    expect late.board().other_on_air is none
    late.press_at(["07:50"])
    expect show.manager.send(show.taking_back()) fails e and e.message.contains("“Late” is on air.")
    late.press_at(["08:00"])
    show.manager.send(show.taking_back())
  })
}

test "a show that runs under still holds its planned time" {
  play(() => {
    show = show_to_call()
    show.press_at(["06:00", "06:01", "06:02", "06:03", "06:04"])
    expect show.another(timed("Late", "2027-03-01", "07:34", "08:00")) fails e
      and e.message.contains("“Showtime” has the studio on 1 March 2027, 06:00–07:35.")
  })
}

test "of two shows that go on air at once, just one does" {
  play(() => {
    show = show_to_call()
    late = late_show(show)
    show.press_at(["07:00", "07:10", "07:20", "07:30", "07:35"])
    won = race([
      (copy show.manager, show.taking_back()),
      (copy show.producer, late.pressing("07:36")),
    ])
    expect won[0] != won[1] and [show, late].map(it => it.board().show.is_on_air()) == won
  })
}
