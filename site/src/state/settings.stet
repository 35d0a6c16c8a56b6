// The player's choices. They hold for every pool, but for the help in one that's played by hand.
import json { Json }
import storage
import widgets/dialog
import ./game

pub table Help | title: Str {
  balance      | "Full help"
  readings     | "Readings only"
  ruler        | "Ruler only"
}

pub Help is Json

data Settings { help: Help = :balance, is_muted: Bool = false }
Settings is Json

live saved = storage.slot("covered-bowls-settings", Settings {})

// Only `help` may be shown, since a pool that's played by hand overrules this.
live chosen_help = @saved.value.help

// Lifting the lids doesn't change the level under the player's eyes.
var was_held = false

task watch_hold {
  restart on game.number, game.sheet.is_by_hand, @chosen_help

  @was_held = game.sheet.is_held_to_ruler()
}

pub live help = if game.is_held_to_ruler or @was_held { Help.ruler } else { @chosen_help }
pub live is_muted = @saved.value.is_muted

// Whether the notebook measures the trails for the player.
pub live gives_readings = @help != :ruler

// Whether it also does the sums.
pub live checks_counts = @help == :balance

pub action choose_help(chosen: Help) {
  skip if running

  if game.is_held_to_ruler and chosen != :ruler {
    pool = game.number
    is_sure = await dialog.confirm(
      "Give up this pool's seal?",
      detail: "With more help, it can never earn the “By hand” seal. Your readings are kept.",
      accept: "Give it up",
      decline: "Keep the seal",
      is_destructive: true,
    )
    if not is_sure or game.number != pool { return }
    game.give_up_seal()
  }

  @was_held = false
  set_help(chosen)
}

pub fn set_help(chosen: Help) { @saved.change(it => it.help = chosen) }

pub fn toggle_sound() { @saved.change(it => it.is_muted = not it.is_muted) }

pub fn wants_less_motion() -> Bool { Window.matches_media("(prefers-reduced-motion: reduce)") }
