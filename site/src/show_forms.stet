// The producer's dialogs for a show's title, day and times.
import editing { Draft }
import locale
import router
import time
import widgets/dialog { Dialog }
import ../../share/preview { Preview }
import ../../share/show { Show, ShowDetails }
import ../../src/shows { Board }
import ./layout { Field, FormButtons }
import ./wall_clock
import ./wording { quoted_titles }

pub view NewShowDialog(on.close) {
  var draft =
    Draft<ShowDetails>.blank().preset((edit new) => new.set(usual_details(wall_clock.today)))

  <Dialog aria-label="New show" on.close={on.close()}>
    <h2>"New show"</h2>
    <form
      edits={edit @draft}
      key={1}
      on.submit={
        id = await Server.shows.create(form)
        router.push("/shows/{id}")
      }
    >
      <ShowFields details={edit @draft}/>
      <FormButtons accept="Create show" on.cancel={on.close()}/>
    </form>
  </Dialog>
}

pub view CopyShowDialog(board: Board, on.close) {
  live suggested = ShowDetails {
    ..board.show.details,
    date: day_after(max(board.show.details.date, wall_clock.today)),
  }

  var draft = Draft<ShowDetails>.blank().preset((edit new) => new.set(@suggested))

  <Dialog aria-label="Copy show" on.close={on.close()}>
    <hgroup>
      <h2>"Copy to another day"</h2>
      <p>"The copy gets this running order, and the floor manager can repeat its jobs."</p>
    </hgroup>
    <form
      edits={edit @draft}
      key={board.id}
      on.submit={
        id = await Server.shows.copy_to(board.id, form)
        router.push("/shows/{id}")
      }
    >
      <ShowFields details={edit @draft}/>
      <FormButtons accept="Make the copy" on.cancel={on.close()}/>
    </form>
  </Dialog>
}

fn day_after(day: time.Date) -> time.Date { day.plus_days(1) else day }

fn usual_details(today: time.Date) -> ShowDetails {
  ShowDetails {
    title: "Morning show",
    date: day_after(today),
    crew_call: time.TimeOfDay { hour: 6, minute: 0, second: 0, ms: 0 },
    on_air: time.TimeOfDay { hour: 7, minute: 0, second: 0, ms: 0 },
  }
}

pub view EditShowDialog(board: Board, on.close) {
  var draft = Draft.of(board.show.details)

  <Dialog aria-label="Edit show" on.close={on.close()}>
    <h2>"Edit show"</h2>
    <form
      edits={edit @draft}
      key={board.id}
      on.submit={
        await Server.shows.update(board.id, form)
        on.close()
      }
    >
      <ShowFields details={edit @draft}/>
      if board.show.is_called() {
        <p class="muted">"The show has gone on air, so only its title can be changed."</p>
      } else if @draft.value() is some(details) {
        <EditWarnings board={board} details={details}/>
      }
      <FormButtons accept="Save" on.cancel={on.close()}/>
    </form>
  </Dialog>
}

// A later crew call shortens each area's first window, and a new day leaves work to check.
view EditWarnings(board: Board, details: ShowDetails) {
  live minute = wall_clock.minute_on(board.show.details.date)
  live preview = Preview(board.show, Show { ..board.show, details }, board.jobs, @minute)
  live squeezed = @preview.with_outcome(:squeezed)
  live clashing = @preview.new_clashes.map(it => it.details.title)
  live to_check = @preview.to_check_again.map(it => it.details.title)

  if not @squeezed.is_empty() {
    <p class="alert danger" role="status">
      "These times leave too little setup time for {locale.list(@squeezed.map(it => Text(it.segment.title)))}."
    </p>
  }
  if not @clashing.is_empty() {
    <p class="alert warning" role="status">
      "These times leave no free gap for {quoted_titles(@clashing)}."
    </p>
  }
  if not @to_check.is_empty() {
    <p class="alert warning" role="status">
      "{quoted_titles(@to_check)} would need checking, having been done for another day."
    </p>
  }
}

view ShowFields(edit details: Draft<ShowDetails>) {
  <Field label="Title" value={edit @details.title} required/>
  <Field label="Day" type="date" value={edit @details.date} required/>
  <div class="field-pair">
    <Field label="Crew call" type="time" value={edit @details.crew_call} required/>
    <Field label="On air" type="time" value={edit @details.on_air} required/>
  </div>
  <small class="muted">"Each area's first setup can start at the crew call."</small>
}
