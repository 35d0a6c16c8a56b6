// The player's choices, which are saved for all pools.
import json { Json }
import storage

pub table Help | title: Str {
  balance      | "Full help"
  readings     | "Readings only"
  ruler        | "Ruler only"
}

pub Help is Json

data Settings { help: Help = :balance, is_muted: Bool = false }
Settings is Json

live saved = storage.slot("covered-bowls-settings", Settings {})

// This isn't always the level that's shown, so only state/level may ask for it.
pub fn chosen_help() -> Help { @saved.value.help }

pub live is_muted = @saved.value.is_muted

pub fn set_help(chosen: Help) { @saved.change(it => it.help = chosen) }

pub fn toggle_sound() { @saved.change(it => it.is_muted = not it.is_muted) }

pub fn wants_less_motion() -> Bool { Window.matches_media("(prefers-reduced-motion: reduce)") }
