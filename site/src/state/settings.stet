// The player's choices that hold for every pool.
import json { Json }
import storage

pub table Help | title: Str {
  balance      | "Full help"
  readings     | "Readings only"
  ruler        | "Ruler only"
}

pub Help is Json

data Settings { help: Help = :balance, is_muted: Bool = false }
Settings is Json

live saved = storage.slot("covered-bowls-settings", Settings {})

pub live help = @saved.value.help
pub live is_muted = @saved.value.is_muted

// Whether the notebook measures the trails for the player.
pub live gives_readings = @help != :ruler

// Whether it also does the sums.
pub live checks_counts = @help == :balance

pub fn set_help(chosen: Help) { @saved.change(it => it.help = chosen) }

pub fn toggle_sound() { @saved.change(it => it.is_muted = not it.is_muted) }

pub fn wants_less_motion() -> Bool { Window.matches_media("(prefers-reduced-motion: reduce)") }
