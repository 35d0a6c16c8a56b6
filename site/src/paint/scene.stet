// All that's on the water at one moment.
import browser
import /site/src/aim { Forecast }
import /site/src/bowls { Bowl, Load, Pearls }
import /site/src/entries { Entry }
import /site/src/glide { Glide, halt_time }
import /site/src/lid_layout { lid_places }
import /site/src/pace { Pace }
import /site/src/plane { Point, middle, pool_radius }
import /site/src/ruler { Measurement }
import /site/src/tags { Tag }
import ./china
import ./guide
import ./laid_ruler
import ./pen { Pen }
import ./trails

// `glide` is the slide whose trails are shown, as far as `time`. `lifted` runs from 0 to 1.
pub data Scene {
  uncovered: Load?,
  lifted: F64,
  counts: List<Pearls?>,
  places: List<Point>,
  glide: Glide?,
  time: F64 = halt_time,
  plan: Forecast? = none,
  ruler: Measurement? = none,
  paces: List<Pace> = [],
  tags: List<Tag> = [],
  chosen: Entry? = none,
}

pub fn Scene.paint(self, pen: Pen) {
  pen.layer(1.0, () => {
    pen.circle(middle, pool_radius)
    pen.context.clip()
    @paint_water(pen)
  })

  // A tag's line may have to cross a bowl, but it passes under the pearls and a lid that's lifted.
  // A lid is over the pearls only until it's off.
  @paint_bowls(pen)
  if @lifted == 0.0 { @paint_lids(pen) }
  trails.paint_tags(pen, @tags, @chosen?.label)
  if @lifted == 1.0 { @paint_lids(pen) }
  if @lifted > 0.0 { china.paint_pearls(pen, @pearls()) }
  if 0.0 < @lifted < 1.0 { @paint_lids(pen) }

  if @plan is some(plan) { guide.paint_guide(pen, plan, @places) }
  if @lifted == 0.0 { @paint_counts(pen) }
  if @ruler is some(ruler) { laid_ruler.paint_ruler(pen, ruler) }

  // These come last, so that nothing hides them but the pearls and the lifted lids' letters.
  pen.layer(1.0, () => {
    if @lifted == 1.0 {
      pen.spare(@pearls(), china.pearl_radius)
      pen.spare(@lids(pen.pixel), china.lifted_knob_radius(pen.pixel))
    }

    @paint_measured_dots(pen)
    for pace in @paces { trails.paint_pace(pen, pace) }
  })
}

// The dots that are being measured are painted again, in case a bowl has come to rest on them.
fn Scene.paint_measured_dots(self, pen: Pen) {
  ruler = @ruler else return
  if @glide is some(glide) and ruler.gaps() is some((trail, _)) and not ruler.is_paced() {
    trails.paint_trail(pen, glide, trail, @time)
  }
}

fn Scene.paint_water(self, pen: Pen) {
  for place in @places { china.paint_shadow(pen, place) }
  glide = @glide else return
  trails.paint_ripples(pen, glide, @time)
  if @chosen is some(entry) { trails.paint_meeting(pen, glide, entry.bump) }
  trails.paint_trails(pen, glide, @time)
}

fn Scene.paint_bowls(self, pen: Pen) {
  for bowl in Bowl.all {
    china.paint_bowl(pen, bowl, @places[Int(bowl)])
    if @lifted > 0.0 { china.paint_inside(pen, @places[Int(bowl)]) }
  }
}

fn Scene.pearls(self) -> List<Point> {
  load = @uncovered else return []
  Bowl.all.flat_map(bowl => china.pearl_places(load.pearls_in(bowl), @places[Int(bowl)]))
}

// Where the lids will lie once they're off.
fn Scene.lids(self, pixel: F64) -> List<Point> { lid_places(@places, @paces, pixel) }

// The lids come off one after another.
fn Scene.paint_lids(self, pen: Pen) {
  lids = @lids(pen.pixel)
  for at, bowl in Bowl.all {
    own_share = (@lifted * 2.5 - F64(at) * 0.25).clamp(0.0, 1.0)
    china.paint_lifted_lid(pen, bowl, @places[at], lids[at], own_share)
  }
}

fn Scene.paint_counts(self, pen: Pen) {
  for at, written in @counts {
    if written is some(count) { china.paint_count(pen, count, @places[at]) }
  }
}
