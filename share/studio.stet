// The parts of the studio that segments come from.

pub type AreaName = Text
  where not it.is_blank() and it.char_count() <= 24, "Enter a name of up to 24 characters."

pub const hue_count = 6

// `hue` picks the color that the area has on every screen, and goes from 1 to `hue_count`.
pub data Area { key id: Text, name: AreaName, hue: Int }

// How a segment with no area is shown.
pub const off_set = Area { id: "", name: "Off set", hue: 0 }
