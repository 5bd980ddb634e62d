// An area's name, in its color.
import ../../share/studio { Area }

pub view AreaTag(area: Area) {
  <span class="badge area-tag area-{area.hue}">{area.name}</span>
}
