import site
import widgets/dialog
import widgets/toasts
import widgets/tooltips
import ./state/keys
import ./views/controls { Controls }
import ./views/counts { Counts }
import ./views/masthead { Masthead }
import ./views/notebook { Notebook }
import ./views/pool { Pool }

// The built site works in any folder.
const config = site.Config { base: "./" }

view Page() {
  <div class="page dark" on.keydown={keys.press(event)}>
    <Masthead/>
    <main>
      <section id="stage" class="stage" aria-label="Pool and controls"><Pool/><Controls/></section>
      <Notebook/>
      <Counts/>
    </main>
    <dialog.ConfirmDialog/>
    <toasts.ToastList/>
    <tooltips.Tooltips/>
  </div>
}
