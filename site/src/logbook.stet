// What the browser keeps: a sheet for each pool that has been played.
import json { Json }
import ./sheet { Sheet }

pub const last_pool = 999_999
pub type PoolNumber = Int where 1 <= it <= last_pool

pub data Logbook { sheets: Map<PoolNumber, Sheet> = Map(), latest: PoolNumber = 1 }
pub Logbook is Json

pub fn Logbook.sheet_for(self, number: PoolNumber) -> Sheet { @sheets.get(number) else Sheet() }

pub fn Logbook.update(edit self, number: PoolNumber, change: fn(edit Sheet)) {
  @latest = number
  change(edit @sheets.get_or_insert(number, Sheet()))
}
