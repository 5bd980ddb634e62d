// The running order. The producer's changes to it are a trial until they publish them.
import icons { Icon }
import extra/sortable { Sortable }
import widgets/menus { Menu, MenuItem }
import ../../share/calling { nothing_after_the_end }
import ../../share/running_order { Segment }
import ./preview_panel { PreviewPanel }
import ./segment_forms { EditSegmentDialog, NewSegmentForm }
import ./segment_row { SegmentRow }
import ./standby_list { StandbyList }
import ./status_panel { StatusPanel }
import ./timeline { Timeline }
import ./trial { trial_of }

pub view OrderTab(trial: trial_of, may_reorder: Bool) {
  live morning = trial.outcome

  // The timeline says which area is on camera, so it doesn't follow a trial that can't be true.
  live charted = if trial.objection is none { @morning } else { trial.published }

  if not @charted.setups.is_empty() { <Timeline morning={@charted}/> }
  <div class="order" inert={trial.is_publishing}>
    <div class="stack">
      if @morning.setups.is_empty() {
        <p class="empty">"There are no segments in the running order yet."</p>
      } else if may_reorder {
        <MovableSegments trial={trial}/>
      } else {
        <ul class="list" aria-label="Segments">
          for setup in @morning.setups key setup.segment.id {
            <li>
              <SegmentRow
                setup={setup}
                area={@morning.area(setup.segment)}
                published={trial.published}
              />
            </li>
          }
        </ul>
      }
      if may_reorder and trial.published.board.show.has_ended() {
        <p class="muted">{nothing_after_the_end}</p>
      } else if may_reorder {
        <NewSegmentForm board={@morning.board}/>
      }
      <StandbyList trial={trial} may_reorder={may_reorder}/>
    </div>
    <aside class.is-previewing={trial.is_open}>
      if trial.is_open {
        <PreviewPanel trial={trial}/>
      } else {
        <StatusPanel morning={@morning} may_reorder={may_reorder}/>
      }
    </aside>
  </div>
}

view MovableSegments(trial: trial_of) {
  <Sortable
    items={trial.outcome.setups}
    id={setup => setup.segment.id}
    name={setup => setup.segment.title}
    label="Segments"
    class="movable"
    on.move={trial.move(value.id, value.before)}
  >
    view row(setup) {
      <SegmentRow
        setup={setup}
        area={trial.outcome.area(setup.segment)}
        published={trial.published}
        is_changed={trial.unpublished.any(it => it.segment_id == setup.segment.id)}
      >
        <SegmentMenu segment={setup.segment} trial={trial}/>
      </SegmentRow>
    }
  </Sortable>
}

view SegmentMenu(segment: Segment, trial: trial_of) {
  var is_editing = false

  <Menu class="ghost icon" aria-label="Change {segment.title}">
    view label() { <Icon name={icons.ellipsis}/> }
    <MenuItem on.click={@is_editing = true}>"Edit segment"</MenuItem>
    if not trial.published.has_started(segment) {
      <MenuItem on.click={trial.change(segment.id, :drop)}>"Drop to standby"</MenuItem>
    }
  </Menu>
  if @is_editing {
    <EditSegmentDialog
      segment={segment}
      areas={trial.outcome.board.areas}
      on.revise={trial.change(segment.id, :revise(value))}
      on.close={@is_editing = false}
    />
  }
}
