// Where the lids lie once they're off. This goes by nothing that the bowls hold.
import ./pace { Pace, mark_radius }
import ./plane { Disc, Point, angle_of, bowl_radius, distance, heading, point }

pub const lifted_lid_scale = 0.58
pub const lifted_lid_radius = bowl_radius * lifted_lid_scale

// A lid lies on its bowl's edge, at the upper right if nothing is in its way.
const usual_offset = point(44.0, -44.0)

// What neither a lifted lid nor a tag should cover. `pixel` is the size of one CSS pixel.
pub fn bowls_and_marks(places: [Point], paces: [Pace], pixel: F64) -> List<Disc> {
  var things = places.map(center => Disc { center, radius: bowl_radius })
  for pace in paces {
    for center in pace.marks { things.push(Disc { center, radius: mark_radius(pixel) }) }
  }

  things
}

// The middle of each bowl's lid, with the bowls at `places`.
pub fn lid_places(places: [Point], paces: [Pace], pixel: F64) -> List<Point> {
  var things = bowls_and_marks(places, paces, pixel)

  // The bowls with the most neighbors choose first, since they have the least room.
  var lids = places.map(place => place + usual_offset)
  for at in List.filled_by(places.size, at => at).sorted_by(at => -neighbors(places[at], places)) {
    lids[at] = clearest_place(places[at], things.filter(thing => thing.center != places[at]))
    things.push(Disc { center: lids[at], radius: lifted_lid_radius })
  }

  lids
}

// How many bowls are near enough to be in the way of this one's lid.
fn neighbors(bowl: Point, places: [Point]) -> Int {
  places.count(
    it => 0.0 < distance(it, bowl) < usual_offset.length() + lifted_lid_radius + bowl_radius
  )
}

// Goes round the bowl both ways from the usual place, to the first that's clear or else the
// clearest.
fn clearest_place(bowl: Point, things: [Disc]) -> Point {
  var best = bowl + usual_offset
  for degrees in 3..=180 by 3 {
    if overlap(best, things) == 0.0 { break }
    for way in [1.0, -1.0] {
      angle = angle_of(usual_offset) + way * F64(degrees).to_radians()
      lid = bowl + heading(angle) * usual_offset.length()
      if overlap(lid, things) < overlap(best, things) { best = lid }
    }
  }

  best
}

// How far a lid would reach into the thing that it covers most.
fn overlap(lid: Point, things: [Disc]) -> F64 {
  var most = 0.0
  for thing in things {
    most = max(most, lifted_lid_radius + thing.radius - distance(lid, thing.center))
  }

  most
}
