// Wherever a game leaves the bowls, and on any screen, the tags hide nothing.
import ./entries { entries_for }
import ./glide { halt_time }
import ./lid_layout { lid_places }
import ./sample_games { PoolWidth, Turn, chain, direct_slide, first_glide, game_of }

// One slide's trails, with the bowls where that slide or a later one has left them.
data Sight { glide: Glide, places: List<Point>, pixel: F64 }

// Only a miss that's odd and above 0 is kept, so that pace marks come up often.
fn sights_in(number: Int, turns: [Turn], width: PoolWidth) -> List<Sight> {
  aimed = turns.map(it => if it.miss % 2 == 1 { it } else { Turn { ..it, miss: 0 } })
  glides = game_of(number, aimed)
  var sights = List<Sight>()
  for at, latest in glides {
    places = latest.places_at(halt_time)
    for glide in glides[..at + 1] {
      sights.push(Sight { glide, places, pixel: 1100.0 / F64(width) })
    }
  }

  sights
}

data Patch { low: Point, high: Point }

fn patch_at(center: Point, size: Point) -> Patch {
  Patch { low: center - size / 2.0, high: center + size / 2.0 }
}

fn Sight.tags_of(self, entries: [Entry]) -> List<Tag> {
  tags_for(@glide, entries, @places, lid_places(@places, paces_of(@glide), @pixel), @pixel)
}

fn Sight.tags(self) -> List<Tag> { @tags_of(entries_for([@glide])) }

fn Sight.patches(self) -> List<Patch> { @tags().map(tag => patch_at(tag.center, tag.size)) }

fn Patch.gap_to(self, place: Point) -> F64 { distance(place, place.max(@low).min(@high)) }

fn Patch.touches(self, other: Patch) -> Bool {
  (low, high) = (@low.max(other.low), @high.min(other.high))
  low.x <= high.x and low.y <= high.y
}

fn Patch.is_in_picture(self) -> Bool {
  [@low, @high, point(@low.x, @high.y), point(@high.x, @low.y)].all(it => it.length() < 550.0)
}

// Discs that cover each bowl, its lifted lid and its written count, and each pace mark's bar.
fn Sight.things(self) -> List<(Point, F64)> {
  var things = List<(Point, F64)>()
  for place in @places {
    things.push((place, 48.0))
    things.push((place + point(35.0, 35.0), max(15.0, 7.0 * @pixel)))
  }

  for lid in lid_places(@places, paces_of(@glide), @pixel) { things.push((lid, 25.0)) }
  for pace in paces_of(@glide) {
    for mark in pace.marks {
      (from, to) = pace.bar_at(mark, @pixel)
      thickness = distance(from, to) / 12.0 + @pixel
      for step in 0..=8 { things.push((from.mix(to, F64(step) / 8.0), thickness)) }
    }
  }

  things
}

test "each tag is wholly in the picture, and clear of all that the player has to see" (
  number: u16,
  turns: [Turn; 4],
  width: PoolWidth,
) {
  for sight in sights_in(number, turns, width) {
    (patches, things) = (sight.patches(), sight.things())
    for at, patch in patches {
      expect patch.is_in_picture()
      expect not patches[..at].any(other => patch.touches(other))
      expect things.all(((center, radius)) => patch.gap_to(center) > radius)
    }
  }
}

// Whether a patch has 20 mm and 3 pixels to spare all round, so that a search could hardly miss it.
fn Sight.has_ample_room(self, center: Point, others: [Patch]) -> Bool {
  patch = patch_at(center, point(30.0, 22.0) * @pixel + point(40.0, 40.0))
  patch.is_in_picture()
    and not others.any(other => patch.touches(other))
    and @things().all(((place, radius)) => patch.gap_to(place) > radius)
}

fn Sight.expect_near_their_bumps(self, entries: [Entry]) {
  tags = @tags_of(entries)
  for entry in entries {
    (contact, usual) = (@glide.place_of(entry.bump), beside(@glide, entry.bump))
    others = tags.filter(it => it.label != entry.label).map(it => patch_at(it.center, it.size))
    if tags.first_where(it => it.label == entry.label) is some(tag) {
      expect tag.contact == contact and tag.size == point(24.0, 16.0) * @pixel
      expect distance(tag.center, contact) < 120.001 + 24.0 * @pixel
      expect tag.has_moved == (tag.center != usual)
      expect not (tag.has_moved and @has_ample_room(usual, others))
    } else {
      for degrees in 0..360 by 5 {
        center = contact + heading(F64(degrees).to_radians()) * (110.0 + 20.0 * @pixel)
        expect not @has_ample_room(center, others)
      }
    }
  }
}

test "each tag is near its bump, and moves or is left off only for want of room" (
  number: u16,
  turns: [Turn; 4],
  width: PoolWidth,
) {
  for sight in sights_in(number, turns, width) {
    sight.expect_near_their_bumps(entries_for([sight.glide]))
  }
}

test "a crowd of bumps in one place gets as many tags as fit" {
  sight = Sight { glide: chain(), places: chain().places_at(halt_time), pixel: 1100.0 / 374.0 }
  entries = List.filled_by(60, at => Entry { ..entries_for([chain()])[0], label: "{at}" })
  sight.expect_near_their_bumps(entries)
  expect 12 <= sight.tags_of(entries).size < 60
}

test "a tag that moves keeps off the dots, where there's room" {
  glide = first_glide(223, direct_slide(223, :ash, :gold))
  sight = Sight { glide, places: glide.places_at(halt_time), pixel: 1100.0 / each(374.0, 724.0) }
  tag = sight.tags().first_where(it => it.label == "1c") else panic("1c was left off")
  expect tag.has_moved
  expect all_dots(glide).all(dot => patch_at(tag.center, tag.size).gap_to(dot.place) > 5.2)
}
