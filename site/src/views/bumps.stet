// The table of all the bumps so far.
import fields
import icons { Icon }
import extra/data_table
import /site/src/entries { Entry, fit }
import /site/src/figures { kicks_text }
import /site/src/state/game
import /site/src/state/level
import /site/src/state/study
import ./chip { Chip }

data Line { label: Text, kicks: Text, fit: Text }
Line is fields.Fields

fn line_for(entry: Entry) -> Line {
  kicks = kicks_text(game.sheet, game.glides[entry.slide], entry, level.gives_readings)
  Line { label: entry.label, kicks, fit: "" }
}

pub view Bumps() {
  live columns = [
    data_table.column("label", "Bump", sortable: false, width: 60),
    data_table.column("kicks", "Kicks", sortable: false),
    data_table.column("fit", "Your counts", sortable: false),
  ].filter(column => column.field != "fit" or level.checks_counts)

  // The latest slide comes first, so that its bumps are in view.
  live lines = study.entries.sorted_by(entry => -entry.slide).map(entry => line_for(entry))
  live table = data_table.table(@lines, line => line.label, @columns, is_paged: false)

  <data_table.Table table={@table} label="Bumps" cards={false} class="bumps">
    view cell(line, field) {
      entry = study.entries.first_where(it => it.label == line.label) else return
      match field {
        "label" => <Label entry={entry}/>
        "kicks" => <Kicks entry={entry} kicks={line.kicks}/>
        else => <Agreement entry={entry}/>
      }
    }
  </data_table.Table>
}

view Label(entry: Entry) {
  <button
    class="plain row-link"
    aria-label="Bump {entry.label}, {entry.bump.first.bowl.title} and {entry.bump.second.bowl.title}"
    aria-current={study.entry?.label == entry.label}
    on.click={study.choose_bump(entry.label)}
  >
    {entry.label}
  </button>
}

view Kicks(entry: Entry, kicks: Str) {
  <span class="kicks">
    <Chip bowl={entry.bump.first.bowl}/>
    <span class="ratio" class.wordy={not level.gives_readings}>{kicks}</span>
    <Chip bowl={entry.bump.second.bowl}/>
  </span>
}

view Agreement(entry: Entry) {
  match fit(game.sheet, entry) {
    :unmeasured => <span class="fit muted">"too few dots"</span>
    :unwritten => <span class="fit muted">"not written"</span>
    :balanced => <span class="fit success"><Icon name={icons.check}/>"balance"</span>
    :unbalanced => <span class="fit danger"><Icon name={icons.x}/>"don't fit"</span>
  }
}
