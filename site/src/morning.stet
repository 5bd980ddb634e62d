// A show with its plan worked out, which is what each of its tabs draws.
import ../../share/plan { Setup }
import ../../share/running_order { RunningOrder, Segment }
import ../../share/studio { Area, off_set }
import ../../src/shows { Board }

pub data Morning { board: Board, order: RunningOrder, setups: List<Setup> }

pub fn Morning.new(board: Board) -> Morning {
  order = board.show.running_order()
  Morning { board, order, setups: plan.setups(order, board.jobs) }
}

pub fn Morning.area(self, segment: Segment) -> Area {
  @board.areas.first_where(area => segment.area_id == area.id) else off_set
}

pub fn Morning.name_of(self, stagehand_id: Str) -> Text {
  @board.stagehands.first_where(it => it.id == stagehand_id)?.name
    else panic("a board names everyone who has a job")
}
