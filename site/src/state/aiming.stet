// The slide that the player is lining up.
import /site/src/aim { forecast, next_direct_hit, toward }
import /site/src/bowls { Bowl, known_empty }
import /site/src/plane { Point }
import /site/src/slide { Slide, Speed }
import ./game
import ./level
import ./playback
import ./settings
import ./study

var planned: Slide? = none
pub var speed: Speed = 60

pub live can_aim = game.sheet.can_slide() and playback.playing is none
pub live plan = if @can_aim { @planned.map(slide => forecast(game.places, slide)) } else { none }

// Picks up a bowl, and aims it straight at its nearest neighbor. Picking it again aims at the next.
pub fn pick(bowl: Bowl) {
  current = if @plan is some(plan) and plan.slide.bowl == bowl { plan.struck } else { none }
  line_up(next_direct_hit(game.places, Slide { bowl, bearing: 0, speed: @speed }, current))
}

pub fn point_toward(bowl: Bowl, place: Point) {
  line_up(toward(game.places, Slide { bowl, bearing: 0, speed: @speed }, place))
}

// The aim changes only while the player can see it. So the ruler is taken off the water, since its
// reading would be shown in place of the forecast.
fn line_up(slide: Slide) {
  if not @can_aim { return }
  @planned = slide
  study.lay_ruler(none)
}

pub fn put_down() { @planned = none }

pub fn turn(amount: i32) {
  var slide = copy (@planned else return)
  slide.turn(amount)
  line_up(slide)
}

pub fn set_speed(chosen: Speed) {
  @speed = chosen
  if edit @planned is some(slide) { slide.speed = chosen }
}

pub fn launch() {
  slide = @plan?.slide else return
  @planned = none
  game.add_slide(slide, level.shown == :ruler)
  if not settings.wants_less_motion() { playback.play(game.glides.size - 1) }
}

// A fresh pool opens with a slide lined up, to show what one looks like.
task offer_first_slide {
  restart on game.number, game.places

  @planned = none
  if game.glides.is_empty() { pick(known_empty) }
}
