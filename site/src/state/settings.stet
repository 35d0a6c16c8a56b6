// The player's choices that hold for every pool.
import json { Json }
import storage

pub table Help | title: Str {
  balance      | "Full help"
  readings     | "Readings only"
  ruler        | "Ruler only"
}

pub Help is Json

data Settings { help: Help = :balance }
Settings is Json

live saved = storage.slot("covered-bowls-settings", Settings {})

pub live help = @saved.value.help

// Whether the notebook measures the trails for the player.
pub live gives_readings = @help != :ruler

// Whether it also does the sums.
pub live checks_counts = @help == :balance

pub fn set_help(chosen: Help) { @saved.change(it => it.help = chosen) }
