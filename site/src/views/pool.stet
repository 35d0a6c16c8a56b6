// The pool itself, as a stack of canvases.
import browser
import /site/src/lid_layout { lid_places }
import /site/src/paint/scene { Scene }
import /site/src/state/aiming
import /site/src/state/game
import /site/src/state/lids
import /site/src/state/playback
import /site/src/state/pointer
import /site/src/state/study
import ./canvas { Canvas }

live bare_scene = Scene {
  uncovered: game.uncovered,
  lifted: lids.lifted,
  counts: game.sheet.counts,
  places: game.places,
  lids: study.lids,
  glide: none,
}

live still_scene = Scene {
  ..@bare_scene,
  glide: study.glide,
  plan: aiming.plan,
  ruler: study.ruler,
  paces: study.paces,
  tags: study.tags,
  chosen: study.entry,
}

fn current_scene() -> Scene {
  playing = playback.playing else return @still_scene
  glide = game.glides.get(playing.index) else return @still_scene
  places = glide.places_at(playing.time)

  // A lid that's off keeps out of the way as the bowls move.
  moving_lids = lid_places(places, [], study.pixel)
  Scene { ..@bare_scene, places, lids: moving_lids, glide, time: playing.time }
}

pub view Pool() {
  fn watch_size(element: HTMLElement) {
    ResizeObserver(_ => study.set_pool_width(element.client_width)).observe(element)
  }

  <div
    class="pool"
    class.can-grab={pointer.can_grab}
    class.grabbing={pointer.is_grabbing}
    on.mount={watch_size(element)}
    on.pointerdown={pointer.press(event)}
    on.pointermove={pointer.move(event)}
    on.pointerup={pointer.release(event)}
    on.pointercancel={pointer.cancel()}
  >
    <Canvas picture={:basin} aria-hidden="true"/>
    <Canvas picture={:caustics} class="caustics" aria-hidden="true"/>
    <Canvas picture={:caustics} class="caustics backward" aria-hidden="true"/>
    <Canvas
      picture={:scene(current_scene())}
      id="scene"
      role="img"
      aria-label="The pool, with seven bowls afloat"
    />
  </div>
}
