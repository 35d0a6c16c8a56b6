// The button that copies the notebook.
import icons { Icon }
import widgets/toasts
import /site/src/report { Report }
import /site/src/state/game
import /site/src/state/settings
import /site/src/state/study

action copy_notebook() {
  skip if running

  bumps = study.entries.size.with_noun("bump", "bumps")
  report = Report(
    game.number,
    game.total,
    game.sheet,
    game.glides,
    study.entries,
    study.ways,
    settings.gives_readings,
  )

  if await Clipboard.write(report.text()) { toasts.show("Copied {bumps}.") }
}

pub view CopyButton() {
  <button
    class="icon ghost small"
    aria-label="Copy the notebook"
    data-tip="Copy the notebook"
    disabled={study.entries.is_empty()}
    on.click={copy_notebook()}
  >
    <Icon name={icons.clipboard_copy}/>
  </button>
}
