import time
import server/scenarios { anonymous, kill, start, wait }
import ../share/running_order { SegmentDetails }
import ./account { joined, signed_in }
import ./helpers/sample_shows { morning_of, tuesday_show }
import ./main { play }
import ./segments

with scenarios

test "a show keeps its segments in order, through a restart" {
  play(() => {
    show = tuesday_show()
    kill()
    start([])
    expect show.titles() == ["Pancakes", "Yoga", "Papers", "Curry", "Band"]
  })
}

test "only the producer makes or changes a show" {
  play(() => {
    show = tuesday_show()
    other = each(copy show.manager, copy show.sam)
    (tuesday, friday) = (morning_of("2027-03-02"), morning_of("2027-03-05"))
    quiz = SegmentDetails { title: "Quiz", minutes: 3, area_id: none }
    expect other.send(Server.shows.create(friday)) fails e and e.kind is :forbidden
    expect other.send(Server.shows.update(show.id, Edit.of(tuesday, friday))) fails e
      and e.kind is :forbidden
    expect other.send(Server.segments.add(show.id, quiz)) fails e
      and e.message == "Only the producer can change a show or its running order."
  })
}

test "a visitor or a newcomer can't read a show" {
  play(() => {
    reading = Server.shows.board(tuesday_show().id)
    expect anonymous().send(reading) fails e and e.kind is :signed_out
    expect joined("new").send(reading) fails e and e.kind is :forbidden
  })
}

test "a show can't be put on a day that has passed, but an old one can be corrected" {
  play(() => {
    show = tuesday_show()
    (tuesday, past) = (morning_of("2027-03-02"), morning_of("2027-02-27"))
    expect show.producer.send(Server.shows.create(past)) fails e
      and e.message == "That day has already passed."
    expect show.producer.send(Server.shows.update(show.id, Edit.of(tuesday, past))) fails e
      and e.message == "That day has already passed."

    wait(72h)
    renamed = ShowDetails { ..tuesday, title: "Pancake day" }
    expect show.producer.send(Server.shows.update(show.id, Edit.of(tuesday, renamed))) == renamed
  })
}

test "a segment can't come from an area that isn't in the studio" {
  play(() => {
    show = tuesday_show()
    quiz = SegmentDetails { title: "Quiz", minutes: 3, area_id: "roof" }
    expect show.producer.send(Server.segments.add(show.id, quiz)) fails e
      and e.message == "That area has been removed from the studio."
  })
}

test "a show can be made for a day, or copied to it, until it has ended everywhere" {
  play(() => {
    (show, sunday) = (tuesday_show(), morning_of("2027-02-28"))
    making = each(Server.shows.create(sunday), Server.shows.copy_to(show.id, sunday))

    // The last Sunday on earth ends at noon on Monday, UTC.
    wait(2h + 58m)
    expect show.producer.send(making) succeeds
    wait(3m)
    expect show.producer.send(making) fails e and e.message == "That day has already passed."
  })
}

test "whatever day it is at the studio, its next seven shows are sent first, and in order" {
  play(() => {
    (producer, per_day) = (signed_in("producer"), each(1, 3, 8))
    var made = List<(time.Date, time.TimeOfDay, Text)>()
    for day in [3, 1, 5, 2, 4] {
      for n in 0..per_day {
        on_air = time.TimeOfDay.of(7 + (n * 5 + 2) % 8, 0, 0) else never
        crew_call = on_air.plus(-30m)
        details = ShowDetails { ..morning_of("2027-03-0{day}"), crew_call, on_air }
        made.push((details.date, on_air, producer.send(Server.shows.create(details))))
      }
    }

    made.sort()
    for _ in 0..48 {
      sent = producer.send(Server.shows.upcoming())
      for offset in -12..=14 {
        today = time.date(Clock.now() + 1h * offset)
        wanted = made.filter(it => it.0 >= today).map(it => it.2)
        shown = sent.filter(it => it.show.details.date >= today).map(it => it.id)
        expect shown[..min(7, shown.size)] == wanted[..min(7, wanted.size)]
      }

      wait(1h)
    }
  })
}
