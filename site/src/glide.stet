// All that follows from one slide. The bowls go in straight lines from one touch to the next, so
// there's no time step, and the result doesn't depend on the screen's frame rate.
import ./bowls { Bowl, Load }
import ./collision { Body, Velocity, collide }
import ./plane { Point }
import ./slide { Slide }

// The lamp flashes at times 0 to `last_flash`. The bowls then coast a little way to a halt.
pub const last_flash = 24
pub const coasting = 2.0
pub const halt_time = F64(last_flash) + coasting

// A straight part of one bowl's path.
pub data Leg { start: F64, end: F64 = halt_time, from: Point, velocity: Velocity }

pub fn Leg.place_at(self, time: F64) -> Point { @from + @velocity.step() * (time - @start) }

// A dot is left at every flash. These are the first and the last that fall on this leg.
pub fn Leg.first_dot(self) -> Int { @start.ceil().to_int_clamped() }
pub fn Leg.last_dot(self) -> Int { min(@end.floor().to_int_clamped(), last_flash) }

// How many whole gaps between dots there are to measure.
pub fn Leg.gap_count(self) -> Int { max(0, @last_dot() - @first_dot()) }

// One bowl's part in a bump. `leg` is the place in its path of the leg that the bump ends.
pub data Party { bowl: Bowl, leg: Int, kick: Int }

pub data Bump { time: F64, first: Party, second: Party }

pub type Glide { pub readonly slide: Slide, paths: List<List<Leg>>, pub readonly bumps: List<Bump> }

pub fn Glide.path(self, bowl: Bowl) -> [Leg] { @paths[Int(bowl)] }

pub fn Glide.before(self, party: Party) -> Leg { @path(party.bowl)[party.leg] }
pub fn Glide.after(self, party: Party) -> Leg { @path(party.bowl)[party.leg + 1] }

pub fn Glide.place_at(self, bowl: Bowl, time: F64) -> Point {
  leg = @path(bowl).last_where(it => it.start <= time) else panic("the time is before the slide")
  leg.place_at(time)
}

pub fn Glide.places_at(self, time: F64) -> List<Point> {
  Bowl.all.map(bowl => @place_at(bowl, time))
}

// The point at which the two bowls touched.
pub fn Glide.place_of(self, bump: Bump) -> Point {
  @after(bump.first).from.mix(@after(bump.second).from, 0.5)
}

type Touch = rim(Int) | bowls(Int, Int)

// Plays out a slide, with every bowl starting at rest in its place.
pub fn Glide.new(load: Load, places: [Point], slide: Slide) -> Glide {
  var bodies =
    Bowl.all.map(bowl => Body { weight: load.weight_of(bowl), position: places[Int(bowl)] })
  bodies[Int(slide.bowl)].velocity = slide.velocity()
  var glide = Glide { slide, paths: bodies.map(body => [leg_from(body, 0.0)]), bumps: [] }
  var time = 0.0
  loop {
    (wait, touch) = next_touch(bodies) else return glide
    time += wait
    if time >= halt_time { return glide }
    for edit body in bodies { body.position += body.velocity.step() * wait }
    glide.resolve(edit bodies, touch, time)
  }
}

// Plays out slides in turn, each from where the last one left the bowls.
pub fn play_all(load: Load, places: [Point], slides: [Slide]) -> List<Glide> {
  var glides = List<Glide>()
  for slide in slides {
    glides.push(Glide(load, resting_places(places, glides), slide))
  }

  glides
}

pub fn resting_places(start: [Point], glides: [Glide]) -> List<Point> {
  last = glides.last() else return start
  last.places_at(halt_time)
}

// The first touch to come, and how long there is to wait for it.
fn next_touch(bodies: [Body]) -> (F64, Touch)? {
  var touches = List<(F64, Touch)>()
  for first, body in bodies {
    if body.time_to_rim() is some(wait) { touches.push((wait, :rim(first))) }
    for second in first + 1..bodies.size {
      wait = body.time_to_meet(bodies[second]) else continue
      touches.push((wait, :bowls(first, second)))
    }
  }

  touches.min_by(((wait, _)) => wait)
}

fn Glide.resolve(edit self, edit bodies: [Body], touch: Touch, time: F64) {
  match touch {
    :rim(at) => {
      bodies[at].bounce_off_rim()
      _ = @turn(at, bodies[at], time)
    }
    :bowls(one, other) => {
      kicks = collide(edit bodies, one, other)
      first = Party { bowl: Bowl.all[one], leg: @turn(one, bodies[one], time), kick: kicks.first }
      second = Party {
        bowl: Bowl.all[other],
        leg: @turn(other, bodies[other], time),
        kick: kicks.second,
      }

      @bumps.push(Bump { time, first, second })
    }
  }
}

// Starts a new leg of a bowl's path, and returns the place of the one that has ended.
fn Glide.turn(edit self, at: Int, body: Body, time: F64) -> Int {
  edit path = @paths[at]
  ended = path.size - 1
  path[ended].end = time
  path.push(leg_from(body, time))
  ended
}

fn leg_from(body: Body, start: F64) -> Leg {
  Leg { start, from: body.position, velocity: body.velocity }
}
