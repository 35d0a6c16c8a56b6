// Where the bumps' tags go. A tag is as many pixels wide on any screen, so this depends on `pixel`,
// which is the size of one CSS pixel in the pool's millimeters.
import math { pi }
import ./entries { Entry }
import ./glide { Bump, Glide }
import ./lid_layout { bowls_and_marks, lifted_lid_radius }
import ./pace { paces_of }
import ./plane {
  Disc, Point, angle_of, bowl_radius, count_offset, count_radius, distance, heading, picture_radius,
  point,
}
import ./ruler { all_dots }

// These three are in pixels. A tag that has moved leaves room for some of its line to show.
const tag_size = point(24.0, 16.0)
const clearance = 2.0
const shortest_line = 5.0

// How far from its bump a tag is if nothing is in its way, and how far it may ever be.
const usual_distance = 50.0
fn farthest(pixel: F64) -> F64 { 120.0 + tag_size.x * pixel }

// `contact` is where its bump was. A tag that has moved is joined to that by a line.
pub data Tag { label: Text, center: Point, size: Point, contact: Point, has_moved: Bool = false }

pub fn Tag.nearest_to(self, place: Point) -> Point {
  place.max(@center - @size / 2.0).min(@center + @size / 2.0)
}

pub fn Tag.distance_to(self, place: Point) -> F64 { distance(place, @nearest_to(place)) }

fn Tag.is_in_picture(self) -> Bool { (@center.abs() + @size / 2.0).length() < picture_radius }

fn Tag.is_clear_of(self, other: Tag, gap: F64) -> Bool {
  apart = (@center - other.center).abs() - (@size + other.size) / 2.0
  apart.x > gap or apart.y > gap
}

// The tags that have been given a place, and the things that they have to leave in sight.
type Board { things: List<Disc>, gap: F64, tags: List<Tag> = [] }
  claim every tag in @tags {
    tag.is_in_picture()
      and every thing in @things { tag.distance_to(thing.center) > thing.radius + @gap }
  }
  claim every later in 0..@tags.size {
    every earlier in 0..later { @tags[later].is_clear_of(@tags[earlier], @gap) }
  }
  claim every method {
    identical(@things, old @things) and identical(@gap, old @gap)
  }

// Returns false if there's no room for it there.
fn Board.pin(edit self, tag: Tag) -> Bool {
  has_room = tag.is_in_picture()
    and @tags.all(other => tag.is_clear_of(other, @gap))
    and @things.all(thing => tag.distance_to(thing.center) > thing.radius + @gap)
  if has_room { @tags.push(tag) }
  has_room
}

// The tags for one slide's entries, with the bowls resting at `places`, and `lids` where theirs
// will lie. Those that fit in their usual places are pinned first, so that none has to move for a
// tag that has itself moved.
pub fn tags_for(
  glide: Glide,
  entries: [Entry],
  places: [Point],
  lids: [Point],
  pixel: F64,
) -> List<Tag> {
  spec gap = clearance * pixel
  claim every tag in result {
    tag.is_in_picture() and every place in places { tag.distance_to(place) > bowl_radius + gap }
  }

  claim every tag in result {
    every lid in lids { tag.distance_to(lid) > lifted_lid_radius + gap }
  }

  claim every later in 0..result.size {
    every earlier in 0..later { result[later].is_clear_of(result[earlier], gap) }
  }

  var board = Board { things: things_to_see(glide, places, lids, pixel), gap: clearance * pixel }
  var crowded_out = List<Tag>()
  for entry in entries {
    (center, contact) = (beside(glide, entry.bump), glide.place_of(entry.bump))
    tag = Tag { label: entry.label, center, size: tag_size * pixel, contact }
    if not board.pin(tag) { crowded_out.push(tag) }
  }

  // A tag that moves keeps off the dots too, if it can. If there's no room at all, it's left off.
  dots = all_dots(glide).map(end => end.place)
  for tag in crowded_out {
    if not board.pin_nearby(tag, dots, pixel) { _ = board.pin_nearby(tag, [], pixel) }
  }

  board.tags
}

// A tag goes to one side of the bump, where it's less likely to cover a dot.
fn beside(glide: Glide, bump: Bump) -> Point {
  contact = glide.place_of(bump)
  side = (glide.after(bump.first).from - contact).normalize_or_zero().perpendicular()
  contact + side * (if side.dot(contact) > 0.0 { -usual_distance } else { usual_distance })
}

// Room is always kept for a bowl's count and its lifted lid, so that no tag jumps when they appear.
fn things_to_see(glide: Glide, places: [Point], lids: [Point], pixel: F64) -> List<Disc> {
  claim result.size >= lids.size + places.size
  claim every at, lid in lids {
    identical(result[at], Disc { center: lid, radius: lifted_lid_radius })
  }

  claim every at, place in places {
    identical(result[lids.size + at], Disc { center: place, radius: bowl_radius })
  }

  lids.map(center => Disc { center, radius: lifted_lid_radius })
    + bowls_and_marks(places, paces_of(glide), pixel)
    + places.map(place => Disc { center: place + count_offset, radius: count_radius(pixel) })
}

// Tries wider and wider rings round the bump, going both ways from the tag's usual side.
fn Board.pin_nearby(edit self, tag: Tag, dots: [Point], pixel: F64) -> Bool {
  (step, usual_angle) = (max(3.0, pixel), angle_of(tag.center - tag.contact))
  var radius = usual_distance
  while radius < farthest(pixel) {
    for steps in 0..=(pi * radius / step).to_int_clamped() {
      for way in [1.0, -1.0] {
        center = tag.contact + heading(usual_angle + way * F64(steps) * step / radius) * radius
        moved = Tag { ..tag, center, has_moved: true }
        if moved.distance_to(tag.contact) < shortest_line * pixel { continue }
        if dots.all(dot => moved.distance_to(dot) > 2.0 * @gap) and @pin(moved) { return true }
      }
    }

    radius += step
  }

  false
}
