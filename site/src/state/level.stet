// Which level of help is shown. It's the one that the player chose, unless the pool is held to
// "Ruler only".
import widgets/dialog
import ./game
import ./settings { Help }

// What holds a pool to "Ruler only".
pub type Hold =
  // It's played by hand, and its lids are on.
  | for_the_seal
  // Its seal was given up, but that couldn't be saved, so a reload would bring the seal back.
  | until_saved
  // Its lids have come off while this tab showed it, which mustn't change the level by itself.
  | after_lifting

pub live hold: Hold? = if game.sheet.is_seal_at_stake() {
  :for_the_seal
} else if game.is_give_up_unsaved {
  :until_saved
} else if @was_at_stake {
  :after_lifting
} else {
  none
}

pub live shown = if @hold is none { @chosen } else { Help.ruler }

// Whether the notebook measures the trails for the player.
pub live gives_readings = @shown != :ruler

// Whether it also does the sums.
pub live checks_counts = @shown == :balance

live chosen = settings.chosen_help()

// Lifting the lids doesn't restart the task, so this stays true until the pool is left or a level
// is chosen, in any tab.
var was_at_stake = false

task remember_stake {
  restart on game.number, game.sheet.is_by_hand, @chosen

  @was_at_stake = game.sheet.is_seal_at_stake()
}

pub action choose(help: Help) {
  skip if running

  if help != :ruler and @hold is some(:for_the_seal | :until_saved) {
    pool = game.number
    is_sure = await dialog.confirm(
      "Give up this pool's seal?",
      detail: "With more help, it can never earn the “By hand” seal. Your readings are kept.",
      accept: "Give it up",
      decline: "Keep the seal",
      is_destructive: true,
    )
    if not is_sure or game.number != pool { return }
    game.give_up_seal()
  }

  @was_at_stake = false
  settings.set_help(help)
}
