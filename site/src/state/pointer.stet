// What a mouse or a finger does on the pool.
import /site/src/bowls { Bowl }
import /site/src/paint/water { span }
import /site/src/plane { Point, bowl_radius, distance, point }
import /site/src/ruler { End, Measurement }
import /site/src/spot { Spot }
import ./aiming
import ./game
import ./playback
import ./stray_slides
import ./study

// A press on a bowl aims it, and one on the water starts the ruler.
type Grip = bowl(Bowl) | ruler(End)

// A press is a tap until it has strayed from where it began.
data Press { id: Int, origin: Spot, grip: Grip, has_strayed: Bool = false }

var held: Press? = none
var is_over_bowl = false

pub live is_grabbing = @held?.grip is some(:bowl(_))
pub live can_grab = @is_over_bowl and aiming.can_aim

fn spot_of(event: PointerEvent) -> Spot {
  place = (point(event.x, event.y) / event.width - 0.5) * span
  Spot { place, pixel: span / event.width, is_finger: event.touch }
}

fn bowl_under(spot: Spot) -> Bowl? {
  if aiming.can_aim { spot.bowl(game.places, study.glide, study.tags) } else { none }
}

pub fn press(event: PointerEvent) {
  if event.button != 0 or @held is not none or playback.playing is not none { return }
  if stray_slides.has_finger_besides(event.id) { return }
  spot = spot_of(event)
  grip = if bowl_under(spot) is some(bowl) {
    Grip.bowl(bowl)
  } else {
    Grip.ruler(spot.ruler_end(study.glide))
  }

  @held = Press { id: event.id, origin: spot, grip }
}

pub fn move(event: PointerEvent) {
  spot = spot_of(event)
  @is_over_bowl = bowl_under(spot) is not none
  press = @held else return
  if press.id != event.id { return }
  if not press.has_strayed and distance(press.origin.place, spot.place) <= spot.slack() { return }
  @held = Press { ..press, has_strayed: true }
  match press.grip {
    :bowl(bowl) => pull(bowl, spot.place)
    :ruler(from) => {
      to = spot.ruler_end(study.glide, from: from)
      study.lay_ruler(Measurement { from, to })
    }
  }
}

// Going back to the bowl is the way to call a slide off.
fn pull(bowl: Bowl, place: Point) {
  is_clear = distance(game.places[Int(bowl)], place) > 1.3 * bowl_radius
  if is_clear { aiming.point_toward(bowl, place) } else { aiming.put_down() }
}

pub fn release(event: PointerEvent) {
  ended = @held else return
  if ended.id != event.id { return }
  @held = none
  match ended.grip {
    :bowl(bowl) => if ended.has_strayed { aiming.launch() } else { aiming.pick(bowl) }
    :ruler(_) => if ended.has_strayed { study.note_reading() } else { tap_water(ended.origin) }
  }
}

fn tap_water(spot: Spot) {
  if spot.tag(study.tags, study.glide) is some(tag) { return study.choose_bump(tag.label) }
  if study.glide is some(glide) and spot.trail(glide) is some(trail) {
    study.measure(trail)
  } else {
    study.lay_ruler(none)
  }
}

pub fn cancel() {
  if @is_grabbing { aiming.put_down() }
  @held = none
}

// The button may be let go in another window, where the page doesn't hear of it.
task cancel_on_blur {
  loop {
    await Window.wait_for(["blur"])
    cancel()
  }
}

task let_go_when_bowls_move {
  restart on game.places

  @held = none
}

// A ruler that ran from one slide's dot to another's would note a reading of neither.
task let_go_of_old_trails {
  restart on study.slide

  if not @is_grabbing { @held = none }
}
