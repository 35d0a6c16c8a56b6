# Covered Bowls Adrift

A puzzle in a web page. Seven lidded bowls float on a round pool, and only Ash is known to be empty. Knock them together, measure their trails, and work out how many pearls each one hides.

1. **Slide a bowl** by dragging it toward another, or with the buttons or the keys. You have seven slides.
2. **Measure.** A lamp leaves a dot at every flash, so a gap is a speed. Tap a trail to lay the ruler along it, or drag from dot to dot.
3. **Weigh.** A bowl weighs 1, plus 1 for each pearl. Its *kick* is how much a bump changes its velocity, and weight × kick is the same for both bowls. The notebook can do the sums, give only the readings, or leave you with the ruler.
4. **Write your counts, and lift the lids.** A right answer earns three stars within two slides, two within four, and otherwise one.

Pools are numbered, and `?pool=12` is the same puzzle for everyone. The browser keeps your progress in each.

It's written in Stet, whose pages are experimental. It has only been tried in Chromium.

    stet run --watch                  # serves it at http://127.0.0.1:8080
    stet prove --thorough             # proves the claims
    stet test --thorough --scripts    # runs the tests, which need Node 22.15 and Chromium
    stet release                      # writes the site to site/dist

## Where the brief left a choice

- A bowl holds from 0 to 6 pearls. Another bowl besides Ash may turn out to be empty.
- Bumps are elastic, and the water has no drag while the lamp flashes, so gaps are even. After 24 flashes the bowls coast to a halt, and the next slide starts from there. A bump while they coast leaves no dots and isn't noted.
- The ruler reads to the millimeter, and a slide goes from 40 to 70 mm a flash.
- A bowl that turns again before it has left two dots can't be measured, even after a direct hit. The notebook then says "too few dots", and takes no clue from that bump.
- The answer is worked out in the browser, so nothing stops a player from digging it out.

## The rules, and how they're checked

**Each bowl holds a fixed whole number of pearls, and the counts add up to the announced total.**
- Proved: in every load each count is from 0 to 6, Ash's is 0, and they add up to its total. A bump changes no bowl's weight.
- Only tested: a pool's number always deals the same load, and the page shows that load's total and its pearls.

**Collisions between bowls conserve momentum.**
- Proved: a bump leaves the total momentum exactly as it was, in both directions, and changes no other bowl's velocity. Velocities are whole numbers of nanometers, so this has no tolerance.
- Only tested: finding when bowls touch, that they stay apart and inside the rim, that they rebound with their energy kept, and that the trails are drawn from those velocities. The rim and the final coasting do take momentum from the bowls.

**A difference of one pearl shows on the ruler in a direct hit.**
- Proved, for all loads and all allowed speeds: one pearl more or less, in either bowl, changes the ruler's reading of the struck bowl's kick. Given either bowl's count, just the true count for the other balances the readings. And in any bump, direct or not, the true counts balance.
- Only tested: that a slide which is aimed at a bowl's center closes at its whole speed, and that the kicks in those proofs are the changes in velocity that the dots show.

**The sheet is fair.**
- Proved: it has at most seven slides. Once the lids are lifted, no slide can be added and no count changed. It earns stars just when the lids are off and every count is right.
- Only tested: how many stars, and the notebook's count of the ways that still fit, which is compared with trying every load.

The proofs are about calls that return, and don't rule out a panic. Page tests cover dragging, touch, the keys, saving, two tabs and a phone's screen, and read back the figures, the dots and the pearls. No test listens to the sound.

## The code

| In site/src | What's there |
|-|-|
| bowls, collision, ruler, sheet | The rules that have claims |
| plane, layout, slide, aim, glide | Places, aiming, and playing out a slide from touch to touch |
| measure, clues, notes, wording, logbook | What the trails show, and what's saved |
| state/ | The page's vars, and what changes them |
| paint/ | The pictures on the canvases |
| views/ | The markup and its styles |

A save holds only the slides and the counts, and the rest is played out again from the pool's number. So a change to the deal, the layout or the physics changes the games that people have saved.

The page uses Stet's look, data table, dialog, toasts, tooltips, shortcuts and icons. It leaves three parts that might have fitted:
- **Tabs.** The row of slides changes the pool and the close-up, while the table under it lists every slide, so there's no one panel. Before the first slide, none is selected.
- **Zoomable, and its gestures.** A drag on the pool already aims or measures. The ruler snaps to the dots, so there's no need to zoom.
- **Menus.** The choices are plain words and numbers, which the browser's own select handles.
