// The end of a game.
import widgets/dialog
import /site/src/wording
import ./game
import ./settings
import ./sound

const lifting_ms = 1800.0

var progress = 1.0

// How far the lids have come off, from 0 to 1.
pub live lifted = if game.sheet.is_lifted { @progress } else { 0.0 }

pub action lift() {
  skip if running

  pool = game.number
  if wording.doubt(game.sheet, game.total) is some(doubt) {
    is_sure = await dialog.confirm(
      "Lift the lids anyway?",
      detail: "{doubt} Lifting them ends this pool.",
      accept: "Lift them",
      decline: "Not yet",
    )
    if not is_sure or game.number != pool { return }
  }

  game.lift_lids()
  Window.scroll_into_view("stage")
  if game.uncovered is some(load) and game.sheet.stars(load) > 0 { sound.fanfare() }
  if not settings.wants_less_motion() { uncover() }
}

action uncover() {
  restart if running

  @progress = 0.0
  start = await Window.next_frame()
  while @progress < 1.0 {
    now = await Window.next_frame()
    @progress = min(1.0, (now - start) / lifting_ms)
  }
}
