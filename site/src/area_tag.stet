// An area's name, in its color.
import ../../share/running_order { Segment }
import ../../share/studio { Area }

pub const off_set = Area { id: "", name: "Off set", hue: 0 }

pub fn area_of(segment: Segment, areas: [Area]) -> Area {
  areas.first_where(area => segment.area_id == area.id) else off_set
}

pub view AreaTag(area: Area) {
  <span class="badge area-tag area-{area.hue}">{area.name}</span>
}
