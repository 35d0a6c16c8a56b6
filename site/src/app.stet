import site
import widgets/dialog
import widgets/toasts
import widgets/tooltips
import ./copier { BrowserCopier, Copier }
import ./state/game
import ./state/keys
import ./state/settings
import ./views/controls { Controls }
import ./views/counts { Counts }
import ./views/masthead { Masthead }
import ./views/notebook { Notebook }
import ./views/pool { Pool }

with Copier = BrowserCopier {}

// The built site works in any folder.
const config = site.Config { base: "./" }

// No handler can save a logbook but by making a move in it. The settings have a slot of their own.
claim never uses Storage.set except [game.record, settings.set_help, settings.toggle_sound]

// A seal is never given up without asking.
claim before game.give_up_seal() { dialog.confirm returned true }

view Page() {
  <div class="page dark" on.keydown={keys.press(event)}>
    <Masthead/>
    <main>
      <section id="stage" class="stage" aria-label="Pool and controls"><Pool/><Controls/></section>
      <Notebook/>
      <Counts/>
    </main>
    <dialog.ConfirmDialog/>
    <toasts.ToastList/>
    <tooltips.Tooltips/>
  </div>
}
