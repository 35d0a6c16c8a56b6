// The button that copies the notebook, and the way round a browser that won't let it.
import browser
import icons { Icon }
import widgets/dialog
import widgets/toasts
import /site/src/copier { Copier }
import /site/src/report { Report }
import /site/src/state/game
import /site/src/state/level
import /site/src/state/study

// The text that the browser wouldn't take.
var refused: Text? = none

action copy_notebook() {
  skip if running

  // Copying makes no move, and saves nothing.
  claim never uses Storage.set

  bumps = study.entries.size.with_noun("bump", "bumps")
  text = Report(
    game.number, game.total, game.sheet, game.glides, study.entries, study.ways,
    level.gives_readings,
  ).text()

  if await Copier.write(text) is :copied { toasts.show("Copied {bumps}.") } else { @refused = text }
}

// Some browsers give a button no focus when it's pressed, and so wouldn't go back to it.
fn close() {
  @refused = none
  Window.focus("copy-notebook")
}

pub view CopyButton() {
  <button
    id="copy-notebook"
    class="icon ghost small"
    aria-label="Copy the notebook"
    data-tip="Copy the notebook"
    disabled={study.entries.is_empty()}
    on.click={copy_notebook()}
  >
    <Icon name={icons.clipboard_copy}/>
  </button>
  if @refused is some(text) { <CopyDialog text={text}/> }
}

view CopyDialog(text: Str) {
  // Selecting it all would scroll to its end, if the selection ran forward.
  fn select_all(field: HTMLTextAreaElement) {
    field.set_selection_range(0, field.text_length, direction: :backward)
  }

  <dialog.Dialog class="refused" aria-label="Copy it from here" on.close={close()}>
    <h2>"Copy it from here"</h2>
    <p>
      "The browser wouldn't let the page use the clipboard. The text is selected, so that you can copy it."
    </p>
    <textarea
      aria-label="The notebook as text"
      readonly
      autofocus
      wrap="off"
      value={text}
      on.mount={select_all(element)}
    ></textarea>
    <button on.click={close()}>"Close"</button>
  </dialog.Dialog>
}
