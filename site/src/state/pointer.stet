// What a mouse or a finger does on the pool.
import /site/src/aim { bowl_at }
import /site/src/bowls { Bowl }
import /site/src/paint/water { span }
import /site/src/plane { Point, bowl_radius, distance, point }
import ./aiming
import ./game

// A press is a tap until it has strayed from where it began.
data Press { id: Int, origin: Point, bowl: Bowl, has_strayed: Bool = false }

var held: Press? = none
var is_over_bowl = false

pub live is_grabbing = @held is not none
pub live can_grab = @is_over_bowl and aiming.can_aim

fn place_of(event: PointerEvent) -> Point { (point(event.x, event.y) / event.width - 0.5) * span }

// How far off a press may be, in the pool's millimeters.
fn slack_for(event: PointerEvent) -> F64 { (if event.touch { 12.0 } else { 6.0 }) * span / event.width }

pub fn press(event: PointerEvent) {
  if event.button != 0 or @held is not none or not aiming.can_aim { return }
  origin = place_of(event)
  bowl = bowl_at(game.places, origin, slack_for(event) / 2.0) else return
  @held = Press { id: event.id, origin, bowl }
}

pub fn move(event: PointerEvent) {
  place = place_of(event)
  @is_over_bowl = bowl_at(game.places, place, slack_for(event) / 2.0) is not none
  if edit @held is some(held) and held.id == event.id {
    if distance(held.origin, place) > slack_for(event) { held.has_strayed = true }
    if held.has_strayed { pull(held.bowl, place) }
  }
}

// Going back to the bowl is the way to call a slide off.
fn pull(bowl: Bowl, place: Point) {
  is_clear = distance(game.places[Int(bowl)], place) > 1.3 * bowl_radius
  if is_clear { aiming.point_toward(bowl, place) } else { aiming.put_down() }
}

pub fn release(event: PointerEvent) {
  ended = @held else return
  if ended.id != event.id { return }
  @held = none
  if ended.has_strayed { aiming.launch() } else { aiming.pick(ended.bowl) }
}

pub fn cancel() {
  if @held is not none { aiming.put_down() }
  @held = none
}

// The button may be let go in another window, where the page doesn't hear of it.
task cancel_on_blur {
  loop {
    await Window.wait_for(["blur"])
    cancel()
  }
}

task let_go_when_bowls_move {
  restart on game.places

  @held = none
}
