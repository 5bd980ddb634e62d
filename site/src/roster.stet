// Who can be given a job now. A board's `stagehands` are those who have jobs in that show, whether
// or not they're stagehands still.
import ../../share/stage_jobs { Stagehand }

pub data Roster { takers: List<Stagehand> }

// This is false of someone who has been disabled, given another role or had their invitation
// withdrawn. The screens call all of those "no longer a stagehand".
pub fn Roster.has(self, stagehand_id: Str) -> Bool { @takers.any(it => it.id == stagehand_id) }

pub fn Roster.without(self, stagehand_id: Str) -> Roster {
  Roster { takers: @takers.filter(it => it.id != stagehand_id) }
}

// `chosen_id` is the select's value. Someone who has left the roster stays chosen, and is shown as
// that, until another is picked.
pub view StagehandSelect(label: Str, roster: Roster, chosen_id: Str, ...select) {
  <label>
    {label}
    <select required ...>
      <option value="">"Choose…"</option>
      if chosen_id != "" and not roster.has(chosen_id) {
        <option value={chosen_id}>"No longer a stagehand"</option>
      }
      for stagehand in roster.takers { <option value={stagehand.id}>{stagehand.name}</option> }
    </select>
  </label>
}
