// The banners, above every tab, for another show that's in the studio.
import ../../src/shows { Board }
import ../../src/state { OnAir }
import ./morning { Morning }

pub fn has_banner(morning: Morning) -> Bool {
  not morning.board.overlaps.is_empty() or other_on_air(morning) is not none
}

pub view OverlapBanners(board: Board) {
  for other in board.overlaps {
    <p class="alert danger overlap" role="status">
      <span>
        "This show overlaps "
        <a href="/shows/{other.id}">{other.title}</a>
        ", which has the studio on {other.held}."
      </span>
    </p>
  }
}

// A show that isn't under way has nobody in the studio to warn.
fn other_on_air(morning: Morning) -> OnAir? {
  if morning.is_under_way() { morning.board.other_on_air } else { none }
}

pub view OtherOnAirBanner(morning: Morning) {
  other = other_on_air(morning) else return

  <p class="alert danger other-on-air" role="status">
    <span><a href="/shows/{other.id}">{other.title}</a>" is on air in the studio."</span>
  </p>
}
