import widgets/dialog
import ./views/controls { Controls }
import ./views/counts { Counts }
import ./views/notebook { Notebook }
import ./views/pool { Pool }

view Page() {
  <div class="page dark">
    <header><h1>"Covered Bowls Adrift"</h1></header>
    <main>
      <section class="stage" aria-label="Pool and controls"><Pool/><Controls/></section>
      <Notebook/>
      <Counts/>
    </main>
    <dialog.ConfirmDialog/>
  </div>
}
