// The producer's forms for a segment's title, length and area.
import calls { Edit }
import editing { Draft }
import form_state
import widgets/dialog { Dialog }
import ../../share/reshuffle { Revision }
import ../../share/running_order { Segment, SegmentDetails }
import ../../share/studio { Area, off_set }
import ../../src/segments
import ../../src/shows { Board }
import ./layout { Field, FormButtons }

pub view NewSegmentForm(board: Board) {
  var draft = Draft<SegmentDetails>.blank()

  <form
    class="new-segment"
    aria-label="New segment"
    edits={edit @draft}
    key={board.id}
    on.submit={
      _ = await Server.segments.add(board.id, form)
      form.reset()
      Window.focus("new-segment")
    }
  >
    <Field
      id="new-segment"
      label="New segment"
      value={edit @draft.title}
      required
      autocomplete="off"
    />
    <LengthAndArea details={edit @draft} areas={board.areas}/>
    <button>"Add segment"</button>
  </form>
  if board.areas.is_empty() {
    <p class="alert">
      <span>
        "The studio has no areas yet. "
        <a href="/studio">"Add the kitchen, the sofa and the rest."</a>
      </span>
    </p>
  }
}

// A new length or area moves other segments' windows, so it's previewed as a move is.
pub view EditSegmentDialog(segment: Segment, areas: [Area], on.revise: Revision, on.close) {
  var draft = Draft.of(segment.details())

  fn revise(change: Edit<SegmentDetails>) {
    on.revise(Revision { from: segment.details(), to: form_state.typed(change) })
    on.close()
  }

  <Dialog aria-label="Edit segment" on.close={on.close()}>
    <h2>"Edit segment"</h2>
    <form edits={edit @draft} key={segment.id} on.submit={revise(form)}>
      <Field label="Title" value={edit @draft.title} required/>
      <LengthAndArea details={edit @draft} areas={areas}/>
      <FormButtons accept="Preview" on.cancel={on.close()}/>
    </form>
  </Dialog>
}

view LengthAndArea(edit details: Draft<SegmentDetails>, areas: [Area]) {
  <div class="field-pair">
    <Field label="Minutes" inputmode="numeric" value={edit @details.minutes} required/>
    <div>
      <label>
        "Area"
        <select value={edit @details.area_id}>
          <option value="">{off_set.name}</option>
          for area in areas { <option value={area.id}>{area.name}</option> }
        </select>
      </label>
    </div>
  </div>
}
