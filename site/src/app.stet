import site
import widgets/dialog
import widgets/toasts
import widgets/tooltips
import ./views/controls { Controls }
import ./views/counts { Counts }
import ./views/masthead { Masthead }
import ./views/notebook { Notebook }
import ./views/pool { Pool }

// The built site works in any folder.
const config = site.Config { base: "./" }

view Page() {
  <div class="page dark">
    <Masthead/>
    <main>
      <section class="stage" aria-label="Pool and controls"><Pool/><Controls/></section>
      <Notebook/>
      <Counts/>
    </main>
    <dialog.ConfirmDialog/>
    <toasts.ToastList/>
    <tooltips.Tooltips/>
  </div>
}
