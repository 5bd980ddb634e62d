// Handing one person's jobs to another, on the server.
import calls { Edit, Seen }
import server/scenarios { kill, start }
import ../share/handover
import ../share/stage_jobs { Job, JobDetails }
import ./helpers/race { race }
import ./helpers/sample { Sample, deleting_show }
import ./helpers/sample_shows { full_crew_show, timed }
import ./jobs
import ./main { play }
import ./people
import ./shows

with scenarios

const sams_jobs: List<Text> = ["Clear the hob", "Big pans", "Pen"]

// What the board should have, once the jobs with those titles are the taker's.
fn given(take jobs: List<Job>, titles: [Text], taker_id: Str) -> List<Job> {
  for edit job in jobs {
    if titles.has(job.details.title) { job.details.stagehand_id = taker_id }
  }

  jobs
}

test "a handover changes only whose the jobs are, in that show alone, and outlasts a restart" {
  play(() => {
    show = full_crew_show()
    (sam_id, priya_id) = (show.id_of("Sam"), show.id_of("Priya"))
    show.manager.send(
      Server.jobs.put_ahead(show.id, show.job("Big pans").id, show.job("Clear the hob").id)
    )
    details = timed("Daybreak", "2027-03-02", "06:00", "07:00")
    tuesday = Sample { ..copy show, id: show.producer.send(Server.shows.copy_to(show.id, details)) }
    show.manager.send(Server.jobs.repeat(tuesday.id))
    (before, other) = (show.board(), tuesday.board())

    show.manager.send(show.handing_over(sam_id, priya_id))
    kill()
    start([])
    expect show.board().jobs == given(before.jobs, sams_jobs, priya_id)
    expect show.board().show == before.show and tuesday.board() == other
    expect tuesday.jobs_of("Sam") == ["Big pans", "Clear the hob", "Pen"]
  })
}

test "finished jobs stay with whoever did them, even if they're marked to be checked" {
  play(() => {
    show = full_crew_show()
    for title in ["Clear the hob", "Pen"] { show.sam.send(show.ticking(title, true)) }
    if each(true, false) {
      show.reschedule(timed("Daybreak", "2027-03-02", "06:00", "07:00"))
    }

    (before, jo_id) = (show.board().jobs, show.id_of("Jo"))
    show.manager.send(show.handing_over(show.id_of("Sam"), jo_id))
    expect show.board().jobs == given(before, ["Big pans"], jo_id)
    expect show.board().jobs == handover.apply(before, show.id_of("Sam"), jo_id)

    expect show.sam.send(show.ticking("Big pans", true)) fails e and e.kind is :forbidden
    show.jo.send(show.ticking("Big pans", true))
  })
}

test "the jobs of someone who has left or been promoted can be handed over" {
  play(() => {
    show = full_crew_show()
    sam_id = show.id_of("Sam")
    show.producer.send(
      each(
        Server.people.set_disabled(sam_id, true),
        Server.people.set_role(sam_id, each(:newcomer, :floor_manager, :producer)),
      )
    )
    show.manager.send(show.handing_over(sam_id, show.id_of("Priya")))
    expect show.jobs_of("Priya") == sams_jobs + ["Mugs"]
  })
}

test "only a floor manager hands jobs over, and only to another who could be given one" {
  play(() => {
    show = full_crew_show()
    (before, sam_id, priya_id) = (show.board(), show.id_of("Sam"), show.id_of("Priya"))
    to_priya = show.handing_over(sam_id, priya_id)
    for other in [show.producer, show.sam] {
      expect other.send(to_priya) fails e and e.message == "Only the floor manager can plan jobs."
    }

    expect show.manager.send(show.handing_over(sam_id, sam_id)) fails e
      and e.message == "Choose someone else to take the jobs."
    show.producer.send(Server.people.set_disabled(priya_id, true))
    for taker_id in [show.id_of("producer"), show.id_of("Fran"), priya_id, "nobody"] {
      expect show.manager.send(show.handing_over(sam_id, taker_id)) fails e
        and e.message == "Choose one of the crew's stagehands."
    }

    expect show.board() == before
    show.producer.send(deleting_show(before))
    expect show.manager.send(to_priya) fails e and e.kind is :not_found
  })
}

type Meddling = add | retitle | retime | delete | replace | give_away | give_another | tick | untick

fn meddle(show: Sample, meddling: Meddling) {
  (pen, map) = (show.job("Pen"), show.job("Weather map"))
  (sam_id, jo_id) = (pen.details.stagehand_id, map.details.stagehand_id)
  match meddling {
    :add => show.add_job("Curry", "Oven gloves", 1, sam_id)
    :retitle => show.edit_job("Pen", it => { it.title = "Basket" })
    :retime => show.edit_job("Pen", it => { it.minutes = 5 })
    :delete => show.manager.send(Server.jobs.delete(show.id, pen.id, Seen.of(pen.details)))
    :replace => {
      meddle(show, :delete)
      show.add_job("Puppies", "Pen", 4, sam_id)
    }
    :give_away => show.edit_job("Pen", it => { it.stagehand_id = jo_id })
    :give_another => show.edit_job("Weather map", it => { it.stagehand_id = sam_id })
    :tick => show.sam.send(show.ticking("Pen", true))
    :untick => show.sam.send(show.ticking("Big pans", false))
  }
}

test "nothing moves if the jobs have changed since they were shown, even with the same totals" {
  set_time_limit(2m)
  play(() => {
    show = full_crew_show()
    show.sam.send(show.ticking("Big pans", true))
    stale = show.handing_over(show.id_of("Sam"), show.id_of("Priya"))
    meddle(show, Meddling.all[each(0..Meddling.all.size)])
    before = show.board()
    expect show.manager.send(stale) fails e and e.code == "changed_elsewhere"
    expect show.board() == before
  })
}

test "a reshuffle, a press, a new order or a change to someone else's jobs stops no handover" {
  play(() => {
    show = full_crew_show()
    earlier = show.handing_over(show.id_of("Sam"), show.id_of("Priya"))
    show.producer.send(show.publishing("Puppies", :put_back))
    show.press_at(["07:00"])
    show.manager.send(
      Server.jobs.put_ahead(show.id, show.job("Big pans").id, show.job("Clear the hob").id)
    )
    show.edit_job("Mugs", it => { it.minutes = 9 })
    show.jo.send(show.ticking("Weather map", true))
    show.manager.send(earlier)
    expect show.jobs_of("Priya") == ["Big pans", "Clear the hob", "Pen", "Mugs"]
  })
}

test "of a handover and a tick or another handover that race, exactly one happens" {
  set_time_limit(2m)
  play(() => {
    show = full_crew_show()
    (sam_id, (rival, _)) = (show.id_of("Sam"), people.invited("Flo", :floor_manager))
    other = each(
      (copy show.sam, show.ticking("Big pans", true)),
      (rival, show.handing_over(sam_id, show.id_of("Jo"))),
    )
    won = race([(copy show.manager, show.handing_over(sam_id, show.id_of("Priya"))), other])
    expect won[0] != won[1] and show.board().jobs.size == 5
    expect show.jobs_of("Priya") == if won[0] { sams_jobs + ["Mugs"] } else { ["Mugs"] }
  })
}

test "a crash or a failing disk moves all of the jobs or none, and a repeat moves no later one" {
  set_time_limit(2m)
  play(() => {
    show = full_crew_show()
    (before, sam_id, priya_id) = (show.board().jobs, show.id_of("Sam"), show.id_of("Priya"))
    handing = show.handing_over(sam_id, priya_id)
    same_call = show.manager.with_header("idempotency-key", "sick")
    _ = simulate(() => same_call.post_call(handing))
    expect [before, given(before, sams_jobs, priya_id)].has(show.board().jobs)

    same_call.send(handing)
    show.add_job("Chat", "Flowers", 2, sam_id)
    same_call.send(handing)
    expect show.manager.send(handing) fails e and e.code == "changed_elsewhere"
    expect show.jobs_of("Sam") == ["Flowers"] and show.jobs_of("Priya") == sams_jobs + ["Mugs"]
  })
}
