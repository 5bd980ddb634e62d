import server/scenarios { kill, start }
import ./account { signed_in }
import ./helpers/race { race }
import ./helpers/sample { deleting_show }
import ./helpers/sample_shows { tuesday_show }
import ./main { play }
import ./people { invited }

with scenarios

test "only the producer reshuffles or deletes" {
  play(() => {
    show = tuesday_show()
    other = each(copy show.manager, copy show.sam)
    show.producer.send(show.publishing("Band", :drop))
    for call in [
      show.publishing("Yoga", :move_after(show.segment("Band").id)),
      show.deleting("Band"),
      deleting_show(show.board()),
    ] {
      expect other.send(call) fails e and e.kind is :forbidden
    }
  })
}

test "no reshuffle changes a job, even one that it makes impossible" {
  play(() => {
    show = tuesday_show()
    show.sam.send(show.ticking("Clear the hob", true))
    before = show.board()
    on_sofa = SegmentDetails { title: "Curry", minutes: 2, area_id: show.area_id("Sofa") }
    show.producer.send(
      each(
        show.publishing("Curry", :drop),
        show.revising("Curry", on_sofa),
        show.publishing("Curry", :move_before(show.segment("Yoga").id)),
      )
    )
    expect show.board().show != before.show and show.board().jobs == before.jobs
  })
}

test "a preview is out of date once it would squeeze something that it didn't show" {
  play(() => {
    show = tuesday_show()
    shorter = SegmentDetails { title: "Papers", minutes: 5, area_id: show.area_id("Sofa") }
    looked_harmless = show.revising("Papers", shorter)
    show.edit_job("Clear the hob", it => { it.minutes = 5 })
    expect show.producer.send(looked_harmless) fails e and e.message.contains("since that preview")
    expect show.segment("Papers").minutes == 6
  })
}

test "of two producers who publish at once, one is refused, and a tick among them is kept" {
  play(() => {
    (show, (second, _)) = (tuesday_show(), invited("Pat", :producer))
    racing = [
      (copy show.producer, show.publishing("Pancakes", :move_after(show.segment("Band").id))),
      (second, show.publishing("Papers", :move_after(show.segment("Band").id))),
      (copy show.jo, show.ticking("Lay out spices", true)),
    ]
    won = race(racing)
    expect won[0] != won[1] and show.job("Lay out spices").is_done()
    expect show.titles().join(" ")
      == if won[0] { "Yoga Papers Curry Band Pancakes" } else { "Pancakes Yoga Curry Band Papers" }
  })
}

test "a change is published once, even if its preview is right for making it again" {
  play(() => {
    show = tuesday_show()
    dropping = Change { segment_id: show.segment("Yoga").id, step: :drop, id: "first" }
    call = show.publishing_all([dropping])
    expect race([(copy show.producer, call), (signed_in("producer"), call)]).count(it => it) == 1
    show.producer.send(show.publishing("Yoga", :put_back))
    kill()
    start([])

    later = Change { segment_id: show.segment("Band").id, step: :drop, id: "second" }
    for again in [call, show.publishing_all([dropping, later])] {
      expect show.producer.send(again) fails e and e.message.contains("earlier Publish was saved")
    }

    show.producer.send(show.publishing_all([later]))
    expect not show.segment("Yoga").is_standby and show.segment("Band").is_standby
  })
}

test "a reshuffle can't put a segment in an area that isn't in the studio" {
  play(() => {
    show = tuesday_show()
    on_roof = SegmentDetails { title: "Yoga", minutes: 4, area_id: "roof" }
    expect show.producer.send(show.revising("Yoga", on_roof)) fails e and e.kind is :invalid
  })
}

test "a segment is only deleted from standby, and takes just its own jobs with it" {
  play(() => {
    show = tuesday_show()
    expect show.producer.send(show.deleting("Curry")) fails e and e.message.contains("standby")
    show.producer.send(show.publishing("Curry", :drop))
    show.producer.send(show.deleting("Curry"))
    expect show.titles() == ["Pancakes", "Yoga", "Papers", "Band"]
    expect show.board().jobs.map(job => job.details.title) == ["Tune the drums"]
  })
}

test "a segment or a show that has finished work isn't deleted" {
  play(() => {
    show = tuesday_show()
    show.jo.send(show.ticking("Lay out spices", true))
    show.producer.send(show.publishing("Curry", :drop))
    for call in [show.deleting("Curry"), deleting_show(show.board())] {
      expect show.producer.send(call) fails e and e.message.contains("has finished work")
    }

    expect show.board().jobs.size == 3
    show.jo.send(show.ticking("Lay out spices", false))
    show.producer.send(deleting_show(show.board()))
    expect show.board() fails e and e.kind is :not_found
  })
}

test "nothing is deleted if it has gained a job since the producer was asked" {
  play(() => {
    show = tuesday_show()
    show.producer.send(show.publishing("Yoga", :drop))
    stale = [show.deleting("Yoga"), deleting_show(show.board())]
    show.add_job("Yoga", "Lay mats", 2, show.job("Clear the hob").details.stagehand_id)
    for call in stale {
      expect show.producer.send(call) fails e and e.code == "changed_elsewhere"
    }
  })
}
