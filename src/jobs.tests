import server/scenarios { kill, start }
import ./helpers/race { race }
import ./helpers/sample { Sample }
import ./helpers/sample_shows { morning_of, tuesday_show }
import ./main { play }
import ./people
import ./shows

with scenarios

test "only the floor manager plans jobs" {
  play(() => {
    show = tuesday_show()
    (other, job) = (each(copy show.producer, copy show.sam), show.job("Clear the hob"))
    longer = Edit.of(job.details, JobDetails { ..job.details, minutes: 9 })
    expect other.send(Server.jobs.add(show.id, job.segment_id, job.details)) fails e
      and e.message == "Only the floor manager can plan jobs."
    expect other.send(Server.jobs.update(show.id, job.id, longer)) fails e and e.kind is :forbidden
    expect other.send(Server.jobs.put_ahead(show.id, show.job("Lay out spices").id, job.id)) fails e
      and e.kind is :forbidden
    expect other.send(Server.jobs.delete(show.id, job.id, Seen.of(job.details))) fails e
      and e.kind is :forbidden
  })
}

test "only its own stagehand ticks a job, or takes the tick back" {
  play(() => {
    show = tuesday_show()
    other = each(copy show.producer, copy show.manager, copy show.jo)
    for is_done in [true, false] {
      expect other.send(show.ticking("Clear the hob", is_done)) fails e
        and e.message == "That's someone else's job, so only they can tick it."
      show.sam.send(show.ticking("Clear the hob", is_done))
      expect show.job("Clear the hob").is_done() == is_done
    }
  })
}

test "a finished job can't be edited or deleted, and outlasts a restart" {
  play(() => {
    show = tuesday_show()
    show.sam.send(show.ticking("Clear the hob", true))
    job = show.job("Clear the hob")
    expect show.manager.send(show.editing_job("Clear the hob", it => { it.minutes = 1 })) fails e
      and e.message.contains("has been ticked off")
    expect show.manager.send(Server.jobs.delete(show.id, job.id, Seen.of(job.details))) fails e
      and e.message.contains("has been ticked off")
    kill()
    start([])
    expect show.job("Clear the hob") == job
  })
}

test "a job that has changed since it was read isn't ticked" {
  play(() => {
    show = tuesday_show()
    stale = show.ticking("Clear the hob", true)
    show.edit_job("Clear the hob", it => { it.minutes = 2 })
    expect show.sam.send(stale) fails e and e.message.contains("has changed that job")
  })
}

test "a job needs a segment, and a stagehand who is still in the crew" {
  play(() => {
    show = tuesday_show()
    job = show.job("Clear the hob")
    expect show.manager.send(Server.jobs.add(show.id, "gone", job.details)) fails e
      and e.message == "The producer has deleted that segment."

    sam_id = job.details.stagehand_id
    show.producer.send(
      each(Server.people.set_disabled(sam_id, true), Server.people.set_role(sam_id, :newcomer))
    )
    expect show.manager.send(Server.jobs.add(show.id, job.segment_id, job.details)) fails e
      and e.message == "Choose one of the crew's stagehands."
    expect show.sam.send(show.ticking("Clear the hob", true)) fails _
  })
}

test "of a tick and a delete that race, exactly one happens" {
  play(() => {
    show = tuesday_show()
    job = show.job("Clear the hob")
    racing = [
      (copy show.sam, show.ticking("Clear the hob", true)),
      (copy show.manager, Server.jobs.delete(show.id, job.id, Seen.of(job.details))),
    ]
    won = race(racing)
    expect won[0] != won[1]
    expect show.board().jobs.first_where(it => it.id == job.id)?.is_done()
      == if won[0] { some(true) } else { none }
  })
}

test "a job is added once, even if the server crashes or its disk fails" {
  set_time_limit(2m)
  play(() => {
    show = tuesday_show()
    job = show.job("Clear the hob")
    adding = Server.jobs.add(show.id, job.segment_id, JobDetails { ..job.details, title: "Mop" })
    same_call = show.manager.with_header("idempotency-key", "mop")
    _ = simulate(() => same_call.post_call(adding))
    _ = same_call.send(adding)
    expect show.board().jobs.count(it => it.details.title == "Mop") == 1
  })
}

test "a job that has changed since it was read isn't edited or deleted" {
  play(() => {
    show = tuesday_show()
    (job, stale) =
      (show.job("Clear the hob"), show.editing_job("Clear the hob", it => { it.minutes = 9 }))
    show.edit_job("Clear the hob", it => { it.minutes = 2 })
    expect show.manager.send(stale) fails e and e.code == "changed_elsewhere"
    expect show.manager.send(Server.jobs.delete(show.id, job.id, Seen.of(job.details))) fails e
      and e.code == "changed_elsewhere"
    expect show.job("Clear the hob").details.minutes == 2
  })
}

test "a stagehand who is promoted can tick their own job, but can't be handed another" {
  play(() => {
    show = tuesday_show()
    (sam_id, jos) = (show.job("Clear the hob").details.stagehand_id, show.job("Lay out spices"))
    show.producer.send(Server.people.set_role(sam_id, each(:floor_manager, :producer)))
    show.sam.send(show.ticking("Clear the hob", true))
    to_sam = Edit.of(jos.details, JobDetails { ..jos.details, stagehand_id: sam_id })
    expect show.manager.send(Server.jobs.update(show.id, jos.id, to_sam)) fails e
      and e.message == "Choose one of the crew's stagehands."
  })
}

test "a job only changes places within its own setup" {
  play(() => {
    show = tuesday_show()
    (spices, drums) = (show.job("Lay out spices"), show.job("Tune the drums"))
    expect show.manager.send(Server.jobs.put_ahead(show.id, spices.id, drums.id)) fails e
      and e.message == "Those jobs are for different segments."
  })
}

test "a job goes just ahead of any other in its setup, and the rest keep their order" {
  play(() => {
    show = tuesday_show()
    drums = show.job("Tune the drums")
    for title in ["Mop", "Dust"] { show.add_job("Curry", title, 1, drums.details.stagehand_id) }
    show.sam.send(show.ticking("Clear the hob", true))
    var wanted = show.board().jobs.filter(job => job != drums)
    for from in 0..wanted.size {
      for to in 0..wanted.size {
        show.manager.send(Server.jobs.put_ahead(show.id, wanted[from].id, wanted[to].id))
        if to < from { wanted.insert(to, wanted.remove(from)) }
        expect show.board().jobs == [drums] + wanted
      }
    }
  })
}

test "repeated jobs keep their order and a leaver's name, but not a tick or a deleted segment" {
  play(() => {
    show = tuesday_show()
    (hob, spices) = (show.job("Clear the hob"), show.job("Lay out spices"))
    show.manager.send(Server.jobs.put_ahead(show.id, spices.id, hob.id))
    show.sam.send(show.ticking("Clear the hob", true))
    show.producer.send(Server.people.set_disabled(spices.details.stagehand_id, true))

    id = show.producer.send(Server.shows.copy_to(show.id, morning_of("2027-03-05")))
    friday = Sample { ..copy show, id }
    show.producer.send(friday.publishing("Band", :drop))
    show.producer.send(friday.deleting("Band"))
    for _ in 0..2 { show.manager.send(Server.jobs.repeat(id)) }
    expect friday.board().jobs.map(job => job.details) == [spices.details, hob.details]
    expect not friday.job("Clear the hob").is_done() and show.job("Clear the hob").is_done()
  })
}
