// All that's on the water at one moment.
import browser
import /site/src/aim { Forecast }
import /site/src/bowls { Bowl, Load, Pearls }
import /site/src/entries { Entry }
import /site/src/glide { Glide, halt_time }
import /site/src/pace { Pace }
import /site/src/plane { Point, middle, pool_radius }
import /site/src/ruler { Measurement }
import /site/src/tags { Tag }
import ./china
import ./guide
import ./laid_ruler
import ./pen { Pen }
import ./trails

// `glide` is the slide whose trails are shown, as far as `time`. `lifted` runs from 0 to 1 as the
// lids come off, and `lids` is where they then lie.
pub data Scene {
  uncovered: Load?,
  lifted: F64,
  counts: List<Pearls?>,
  places: List<Point>,
  lids: List<Point>,
  glide: Glide?,
  time: F64 = halt_time,
  plan: Forecast? = none,
  ruler: Measurement? = none,
  paces: List<Pace> = [],
  tags: List<Tag> = [],
  chosen: Entry? = none,
}

type Layer =
  | water
  | bowls
  | open_bowls
  | closed_lids
  | lifted_lids
  | pearls
  | tags
  | guide
  | counts
  | ruler
  | marks
  | marks_round_pearls

// The layers, from the bottom up. A tag's line may have to cross a closed bowl, but it passes under
// the pearls and a lid that's lifted. A lid is over the pearls only until it's off.
const with_lids_on: List<Layer> = [
  :water, :bowls, :closed_lids, :tags, :guide, :counts, :ruler, :marks,
]

const while_lifting: List<Layer> = [
  :water, :open_bowls, :tags, :pearls, :lifted_lids, :guide, :ruler, :marks,
]

const with_lids_off: List<Layer> = [
  :water, :open_bowls, :tags, :lifted_lids, :pearls, :guide, :ruler, :marks_round_pearls,
]

pub fn Scene.paint(self, pen: Pen) {
  layers = if @lifted == 0.0 {
    with_lids_on
  } else if @lifted < 1.0 {
    while_lifting
  } else {
    with_lids_off
  }

  for layer in layers { @paint_layer(pen, layer) }
}

fn Scene.paint_layer(self, pen: Pen, layer: Layer) {
  match layer {
    :water => pen.layer(1.0, () => @paint_water(pen))
    :bowls => for at, bowl in Bowl.all { china.paint_bowl(pen, bowl, @places[at]) }
    :open_bowls => for at, bowl in Bowl.all { china.paint_open_bowl(pen, bowl, @places[at]) }
    :closed_lids => for at, bowl in Bowl.all { china.paint_closed_lid(pen, bowl, @places[at]) }
    :lifted_lids => @paint_lifted_lids(pen)
    :pearls => china.paint_pearls(pen, @pearls())
    :tags => trails.paint_tags(pen, @tags, @chosen?.label)
    :guide => if @plan is some(plan) { guide.paint_guide(pen, plan, @places) }
    :counts => @paint_counts(pen)
    :ruler => if @ruler is some(ruler) { laid_ruler.paint_ruler(pen, ruler) }
    :marks => @paint_marks(pen)
    :marks_round_pearls => pen.layer(1.0, () => {
      pen.spare(@pearls(), china.pearl_radius)
      pen.spare(@lids, china.lifted_knob_radius(pen.pixel))
      @paint_marks(pen)
    })
  }
}

fn Scene.paint_water(self, pen: Pen) {
  pen.circle(middle, pool_radius)
  pen.context.clip()
  for place in @places { china.paint_shadow(pen, place) }
  glide = @glide else return
  trails.paint_ripples(pen, glide, @time)
  if @chosen is some(entry) { trails.paint_meeting(pen, glide, entry.bump) }
  trails.paint_trails(pen, glide, @time)
}

// The lids come off one after another.
fn Scene.paint_lifted_lids(self, pen: Pen) {
  for at, bowl in Bowl.all {
    own_share = (@lifted * 2.5 - F64(at) * 0.25).clamp(0.0, 1.0)
    china.paint_lifted_lid(pen, bowl, @places[at], @lids[at], own_share)
  }
}

fn Scene.pearls(self) -> List<Point> {
  load = @uncovered else return []
  Bowl.all.flat_map(bowl => china.pearl_places(load.pearls_in(bowl), @places[Int(bowl)]))
}

fn Scene.paint_counts(self, pen: Pen) {
  for at, written in @counts {
    if written is some(count) { china.paint_count(pen, count, @places[at]) }
  }
}

// The pace marks and the dots that are being measured come last, since a bowl may have come to rest
// on them. Nothing hides them but the pearls and the lifted lids' letters.
fn Scene.paint_marks(self, pen: Pen) {
  if @glide is some(glide) and @ruler is some(ruler) and not ruler.is_paced() {
    if ruler.gaps() is some((trail, _)) { trails.paint_trail(pen, glide, trail, @time) }
  }

  for pace in @paces { trails.paint_pace(pen, pace) }
}
