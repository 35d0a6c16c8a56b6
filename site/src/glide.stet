// All that follows from one slide. The bowls go in straight lines from one touch to the next, so
// there's no time step, and the result doesn't depend on the screen's frame rate.
import json { Json }
import ./bowls { Bowl, Load, bowl_count }
import ./collision { Body, Kicks, Rebound, Velocity, closing_speed, collide, off_the_rim }
import ./plane { Point }
import ./slide { Slide }

// The lamp flashes at times 0 to `last_flash`. The bowls then coast a little way to a halt.
pub const last_flash = 24
pub const coasting = 2.0
pub const halt_time = F64(last_flash) + coasting

// What set a bowl on a course. A bump is named by its place in the glide's list.
pub type Cause = outset | rim | bump(Int)

// A straight part of one bowl's path.
pub data Leg { start: F64, end: F64 = halt_time, from: Point, velocity: Velocity, cause: Cause }

pub fn Leg.place_at(self, time: F64) -> Point { @from + @velocity.step() * (time - @start) }

// A dot is left at every flash. These are the first and the last that fall on this leg.
pub fn Leg.first_dot(self) -> Int { @start.ceil().to_int_clamped() }
pub fn Leg.last_dot(self) -> Int { min(@end.floor().to_int_clamped(), last_flash) }

// How many whole gaps between dots there are to measure.
pub fn Leg.gap_count(self) -> Int { max(0, @last_dot() - @first_dot()) }

// Which leg: of what slide on the sheet, of what bowl, and where in its path. This is how the
// ruler, the notebook and a save all name one, and `Glide.leg_of` gives the leg itself.
pub data Trail { slide: Int, bowl: Bowl, leg: Int }
pub Trail is Json

// One bowl's part in a bump. `leg` is the place in its path of the leg that the bump ends.
pub data Party { bowl: Bowl, leg: Int, kick: Int }

// `closing` is how fast the two bowls were approaching each other.
pub data Bump { time: F64, closing: Size, first: Party, second: Party }

// `index` is the slide's place on the sheet.
pub type Glide {
  pub readonly index: Int,
  pub readonly slide: Slide,
  paths: List<List<Leg>>,
  pub readonly bumps: List<Bump>,
}

pub fn Glide.path(self, bowl: Bowl) -> [Leg] { @paths[Int(bowl)] }

pub fn Glide.before(self, party: Party) -> Leg { @path(party.bowl)[party.leg] }
pub fn Glide.after(self, party: Party) -> Leg { @path(party.bowl)[party.leg + 1] }

pub fn Glide.trail(self, bowl: Bowl, leg: Int) -> Trail { Trail { slide: @index, bowl, leg } }

pub fn Glide.trail_before(self, party: Party) -> Trail { @trail(party.bowl, party.leg) }
pub fn Glide.trail_after(self, party: Party) -> Trail { @trail(party.bowl, party.leg + 1) }

// A bowl at a time, and in the order of its path.
pub fn Glide.trails(self) -> List<Trail> {
  Bowl.all.flat_map(bowl => List.filled_by(@path(bowl).size, leg => @trail(bowl, leg)))
}

pub fn Glide.leg_of(self, trail: Trail) -> Leg { @path(trail.bowl)[trail.leg] }

pub fn Glide.place_at(self, bowl: Bowl, time: F64) -> Point {
  leg = @path(bowl).last_where(it => it.start <= time) else panic("the time is before the slide")
  leg.place_at(time)
}

pub fn Glide.places_at(self, time: F64) -> List<Point> {
  Bowl.all.map(bowl => @place_at(bowl, time))
}

// The point at which the two bowls touched.
pub fn Glide.place_of(self, bump: Bump) -> Point {
  @after(bump.first).from.mix(@after(bump.second).from, 0.5)
}

// Whether this is how the bowls would move with that load: each bump is lawful for the load's
// weights, and nothing but a bump or the rim ever changes a velocity.
pub spec fn Glide.is_true_to(self, load: Load) -> Bool {
  opaque
  @paths.size == bowl_count
    and (every path in @paths { path.size >= 1 })
    and (every index in 0..@bumps.size { @has_lawful_bump(index, load) })
    and every at in 0..bowl_count {
      every leg in 1..@paths[at].size { @has_cause_for(at, leg) }
    }
}

spec fn Glide.has_lawful_bump(self, index: Int, load: Load) -> Bool {
  0 <= index < @bumps.size
    and @bumps[index].first.bowl != @bumps[index].second.bowl
    and @turns_at(@bumps[index].first, index)
    and @turns_at(@bumps[index].second, index)
    and @rebound_of(@bumps[index], load).is_lawful()
    and @bumps[index].closing
      == closing_speed(@arriving(@bumps[index].first, load), @arriving(@bumps[index].second, load))
}

spec fn Glide.turns_at(self, party: Party, index: Int) -> Bool {
  @paths.size == bowl_count
    and 0 <= party.leg < @paths[Int(party.bowl)].size - 1
    and @paths[Int(party.bowl)][party.leg + 1].cause == :bump(index)
    and 0 <= index < @bumps.size
    and identical(@paths[Int(party.bowl)][party.leg + 1].start, @bumps[index].time)
}

spec fn Glide.has_cause_for(self, at: Int, leg: Int) -> Bool {
  if not (0 <= at < @paths.size and 1 <= leg < @paths[at].size) { return false }
  (before, after) = (@paths[at][leg - 1], @paths[at][leg])
  match after.cause {
    :outset => false
    :rim => after.velocity == off_the_rim(after.from, before.velocity)
    :bump(index) => 0 <= index < @bumps.size
      and (Int(@bumps[index].first.bowl) == at and @bumps[index].first.leg == leg - 1
        or Int(@bumps[index].second.bowl) == at and @bumps[index].second.leg == leg - 1)
  }
}

// A bump as the legs on either side of it show it, if the bowls have that load.
pub fn Glide.rebound_of(self, bump: Bump, load: Load) -> Rebound {
  Rebound {
    one: @arriving(bump.first, load),
    other: @arriving(bump.second, load),
    one_after: @after(bump.first).velocity,
    other_after: @after(bump.second).velocity,
    kicks: Kicks { first: bump.first.kick, second: bump.second.kick },
  }
}

fn Glide.arriving(self, party: Party, load: Load) -> Body {
  Body {
    weight: load.weight_of(party.bowl),
    position: @after(party).from,
    velocity: @before(party).velocity,
  }
}

// At each bump of a whole slide, one bowl gains just the momentum that the other loses.
pub proof fn each_bump_conserves_momentum(glide: Glide, load: Load, index: Int) {
  require glide.is_true_to(load), 0 <= index < glide.bumps.size

  spec (first, second) = (glide.bumps[index].first, glide.bumps[index].second)
  spec (one, other) = (1 + load.pearls_in(first.bowl), 1 + load.pearls_in(second.bowl))
  claim one * glide.after(first).velocity.x + other * glide.after(second).velocity.x
    == one * glide.before(first).velocity.x + other * glide.before(second).velocity.x
  claim one * glide.after(first).velocity.y + other * glide.after(second).velocity.y
    == one * glide.before(first).velocity.y + other * glide.before(second).velocity.y
}

// Whether each bowl sets out from its place, at rest unless it's the one that's slid.
pub spec fn Glide.sets_out(self, places: [Point], slide: Slide) -> Bool {
  @slide == slide
    and @paths.size == bowl_count
    and places.size >= bowl_count
    and every at, path in @paths {
      path.size >= 1
        and identical(path[0].from, places[at])
        and path[0].velocity == if at == Int(slide.bowl) { slide.velocity() } else { Velocity {} }
    }
}

// While a slide is played out, each body has its bowl's weight, and is on its path's last leg.
spec fn Glide.has_reached(self, bodies: [Body], load: Load) -> Bool {
  bodies.size == bowl_count and @paths.size == bowl_count and every at, body in bodies {
    body.weight == load.weight_of(Bowl.all[at])
      and @paths[at].size >= 1
      and body.velocity == @paths[at][@paths[at].size - 1].velocity
  }
}

type Touch = rim(Int) | bowls(Int, Int)

// Plays out a slide, with every bowl starting at rest in its place.
pub fn Glide.new(load: Load, places: [Point], slide: Slide, index: Int = 0) -> Glide {
  claim result.is_true_to(load)
  claim result.sets_out(places, slide) and result.index == index

  var bodies =
    Bowl.all.map(bowl => Body { weight: load.weight_of(bowl), position: places[Int(bowl)] })
  bodies[Int(slide.bowl)].velocity = slide.velocity()
  paths: List<List<Leg>> = bodies.map(body => [leg_from(body, 0.0, :outset)])
  var glide = Glide { index, slide, paths, bumps: [] }
  var time = 0.0
  loop {
    invariant glide.is_true_to(load) and glide.has_reached(bodies, load)
    invariant glide.sets_out(places, slide) and glide.index == index

    (wait, touch) = next_touch(bodies) else return glide
    time += wait
    if time >= halt_time { return glide }
    for edit body in bodies { body.position += body.velocity.step() * wait }
    glide.resolve(edit bodies, touch, time, proof_only(load))
  }
}

// Plays out slides in turn, each from where the last one left the bowls.
pub fn play_all(load: Load, places: [Point], slides: [Slide]) -> List<Glide> {
  claim result.size == slides.size
  claim every at, glide in result { glide.is_true_to(load) and glide.slide == slides[at] }
  claim every at, glide in result { glide.index == at }

  var glides = List<Glide>()
  for done, slide in slides {
    invariant glides.size == done
    invariant every at, glide in glides { glide.is_true_to(load) and glide.slide == slides[at] }
    invariant every at, glide in glides { glide.index == at }

    glides.push(Glide(load, resting_places(places, glides), slide, index: done))
  }

  glides
}

pub fn resting_places(start: [Point], glides: [Glide]) -> List<Point> {
  last = glides.last() else return start
  last.places_at(halt_time)
}

// The first touch to come, and how long there is to wait for it.
fn next_touch(bodies: [Body]) -> (F64, Touch)? {
  var touches = List<(F64, Touch)>()
  for first, body in bodies {
    if body.time_to_rim() is some(wait) { touches.push((wait, :rim(first))) }
    for second in first + 1..bodies.size {
      wait = body.time_to_meet(bodies[second]) else continue
      touches.push((wait, :bowls(first, second)))
    }
  }

  touches.min_by(((wait, _)) => wait)
}

fn Glide.resolve(edit self, edit bodies: [Body], touch: Touch, time: F64, load: ProofOnly<Load>) {
  proved require @is_true_to(load) and @has_reached(bodies, load)

  claim @is_true_to(load)
  claim @has_reached(bodies, load)
  claim @index == old @index and @slide == old @slide and @paths.size == old @paths.size
  claim every at, path in @paths {
    path.size >= 1
      and identical(path[0].from, (old @paths)[at][0].from)
      and path[0].velocity == (old @paths)[at][0].velocity
  }

  match touch {
    :rim(at) => {
      bodies[at].bounce_off_rim()
      _ = @turn(at, bodies[at], time, :rim)

      // The earlier bumps are as they were.
      prove every index in 0..@bumps.size { @has_lawful_bump(index, load) }
    }
    :bowls(one, other) => {
      closing = closing_speed(bodies[one], bodies[other])
      kicks = collide(edit bodies, one, other)
      cause = Cause.bump(@bumps.size)
      first = Party {
        bowl: Bowl.all[one],
        leg: @turn(one, bodies[one], time, cause),
        kick: kicks.first,
      }

      second = Party {
        bowl: Bowl.all[other],
        leg: @turn(other, bodies[other], time, cause),
        kick: kicks.second,
      }

      @bumps.push(Bump { time, closing, first, second })

      // The new bump is lawful, and the earlier ones are as they were.
      prove @has_lawful_bump(@bumps.size - 1, load)
      prove every index in 0..@bumps.size - 1 { @has_lawful_bump(index, load) }
    }
  }
}

// Starts a new leg of a bowl's path, and returns the place of the one that has ended.
fn Glide.turn(edit self, at: Int, body: Body, time: F64, cause: Cause) -> Int {
  edit path = @paths[at]
  ended = path.size - 1
  path[ended].end = time
  path.push(leg_from(body, time, cause))
  ended
}

fn leg_from(body: Body, start: F64, cause: Cause) -> Leg {
  Leg { start, from: body.position, velocity: body.velocity, cause }
}
