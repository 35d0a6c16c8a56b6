// What the browser keeps: a sheet for each pool that has been played.
import json { Json }
import ./bowls { deal }
import ./sheet { Sheet }

pub const last_pool = 999_999
pub type PoolNumber = Int where 1 <= it <= last_pool

pub data Logbook { sheets: Map<PoolNumber, Sheet> = Map(), latest: PoolNumber = 1 }
pub Logbook is Json

pub fn Logbook.sheet_for(self, number: PoolNumber) -> Sheet { @sheets.get(number) else Sheet() }

pub fn Logbook.update(edit self, number: PoolNumber, change: fn(edit Sheet)) {
  @latest = number
  change(edit @sheets.get_or_insert(number, Sheet()))
}

pub fn Logbook.stars_won(self) -> Int {
  @sheets.map((number, sheet) => Int(sheet.stars(deal(number)))).sum()
}

// The first pool after `number` whose lids are still on. After the last pool comes the first.
pub fn Logbook.next_unfinished(self, number: PoolNumber) -> PoolNumber {
  var next: PoolNumber = number % last_pool + 1
  while next != number and @sheet_for(next).is_lifted { next = next % last_pool + 1 }
  next
}
