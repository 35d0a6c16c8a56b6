# Covered Bowls Adrift

A puzzle in a web page. Seven lidded bowls float on a round pool, and only Ash is known to be empty. Knock them together, measure their trails, and work out how many pearls each one hides.

1. **Slide a bowl** by dragging it toward another, or with the buttons or the keys. You have seven slides.
2. **Measure.** A lamp leaves a dot at every flash, so a gap is a speed. Tap a trail to lay the ruler along it, drag from dot to dot, or press M for each trail in turn. Where a direct hit leaves a bowl too few dots, measure its two *pace marks*. The ruler gives the bowl's *course* too, and each reading is kept.
3. **Weigh.** A bowl weighs 1, plus 1 for each pearl. Its *kick* is how much a bump changes its velocity, and weight × kick is the same for both bowls. The notebook can do the sums, give only the readings, or leave you with the ruler, and work each kick from what you've measured.
4. **Write your counts, and lift the lids.** A right answer earns three stars within two slides, two within four, and otherwise one. In a pool that's played by hand, it earns a seal as well.

Pools are numbered, and `?pool=12` is the same puzzle for everyone. The browser keeps your progress in each.

It's written in Stet, whose pages are experimental. It has only been tried in Chromium.

    stet run --watch                  # serves it at http://127.0.0.1:8080
    stet prove --thorough             # proves the claims
    stet test --thorough --scripts    # runs the tests, which need Node 22.15 and Chromium
    stet release                      # writes the site to site/dist

## Where the brief left a choice

- A bowl holds from 0 to 6 pearls. Another bowl besides Ash may turn out to be empty.
- The player isn't told how counts are dealt: no count is in more than two of the six hidden bowls, and at most one of them is empty. The count of ways goes by the announced rules and the bumps alone, so it includes loads that are never dealt.
- A drag that starts on a bowl slides it, even where a dot lies under it. One that starts on a dot beside it measures, and so does a tap or a drag on a pace mark that lies over it.
- A second finger calls a press off, so that nothing is slid or noted, and the pool takes no new press until every finger has lifted. A finger beside the pool counts too, since a pinch may have just one on it.
- The keys and buttons turn the aim a degree at a time, and lay the ruler along a whole trail. A pointer can aim more finely, and measure between any two places.
- The game's keys work while a closed list has the focus, and no letter changes its choice. The arrow keys still do, and so does a digit in a list of counts. An open list or a dialog keeps its keys.
- The sentence under the pool always has room for its longest form, so the controls don't move when it changes. If a press scrolls the page so that Slide comes under the finger, Slide is disabled for a second.
- Bumps are elastic, and the water has no drag while the lamp flashes, so gaps are even. After 24 flashes the bowls coast to a halt, and the next slide starts from there. A bump while they coast leaves no dots and isn't noted.
- The ruler reads to the millimeter, and a slide goes from 40 to 70 mm a flash. A measured speed is the shown length over the gaps, to the nearest tenth, and a half rounds up. So does a half in the close-up's ratio of two weights.
- A direct hit is the first bump of a slide that the page announced as "will hit … directly". It always gives its clue. If either bowl turns again before it has left two dots, it gets two pace marks: bars in its color, one flash apart, as if it had gone straight on. A bowl that the hit stops dead gets none, and that's one whose gap would read 0 mm.
- The first pace mark is where the bowl was at the hit. If the second would then be out of the picture, the marks are set back along the same course. They appear once the slide has been watched, and like the tags they're put away during a replay.
- After any other bump, a bowl that turns again before it has left two dots can't be measured. The notebook then says "too few dots", and takes no clue from that bump.
- A slow bowl's dots are smaller, so that on a desk's screen they can be counted at 8 mm a flash. Much slower ones still run together, but the ruler counts their gaps.
- In the close-up a kick is in its bowl's color. Ash's is turquoise, since the other arrows are white.
- A bump's tag lies 50 mm to one side of it. One that would hide something there moves to the nearest clear place, off the dots if it can, and a thin line joins it to its bump. It goes no farther than 120 mm and its own width, and is left off if there's no room that near. Room is always kept for each bowl's written count and lifted lid, so that no tag jumps when they appear.
- A lifted lid lies on its bowl's edge, at the upper right. If another bowl, a lid or a pace mark is there, it goes round to the nearest clear place, or else the clearest. So it may move when another slide is shown or replayed.
- With the lids off, only the ruler lies over a pearl or a lid's letter. A pace mark or a measured dot passes under them, and can still be pressed there.
- With forced colors, a star that isn't won is hollow and the chosen count is ringed. The bars take the text's color, and the close-up's arrows keep their own ground.
- The answer is worked out in the browser, so nothing stops a player from digging it out.

## Working by hand

- On two dots of one trail, or on pace marks, the ruler gives the bowl's course: the way it moved, to the nearest degree clockwise from the top of the picture. A length of 0 mm has none.
- At every level of help, such a reading is noted for its trail and saved with the pool, until the lids are off. A drag counts once it's let go, and not if it's called off. A trail keeps its reading over the most gaps, and the earlier of two over as many.
- The slid bowl's first speed and course are given. So is the 0 of a bowl at rest or stopped dead, which is any bowl whose gap would read 0 mm. Measuring doesn't change those.
- With "Ruler only", the close-up shows what's noted or given, "?" for what's still to measure, and "–" where there are too few dots. A trail between two bumps serves both, even if it was read on pace marks.
- A bowl's arrows and kick come from its "before" and "after" as they're shown, and half a millimeter rounds up. The table gives a bump's kicks once both are worked. A bump with too few dots gets no kicks or arrows.
- A pool whose first slide is made with "Ruler only" is played by hand, and stays at that level in every tab while its lids are on. Choosing more help in it asks first, and gives up its seal for good. If that can't be saved, the help waits until it can, since a reload would bring the seal back.
- Lifting the lids leaves that tab at "Ruler only" until a level is chosen, or the pool is left or reloaded. Any level can then be chosen, and the seal stays.
- A pool is begun by its first slide. So one that an older save has a slide in isn't by hand, while one with only counts still can be. A right answer with no slide earns no seal.

## Copying the notebook

- "Copy the notebook", the clipboard button beside the level of help, puts the notebook on the clipboard as plain text for a spreadsheet: the pool and its total, eight headings, two rows for each bump from the oldest on, and the sentence on the ways that still fit. It's disabled until the notebook has a bump. A slide that's still being watched for the first time isn't in the notebook or the copy, nor is one that another tab adds meanwhile.
- A row has the speeds and the kick that the close-up shows for its bowl, a course for each speed but 0, and the count that the player has written. Where the close-up has "–", "?" or no kick, the cell is empty.
- **With "Ruler only", the copy gives no more than the notebook does,** or it would be a way round the seal. It has just the figures that are noted or given, written as the close-up writes them, and each bowl's kick once that's worked. It has no sentence on the ways. The copy goes by the level that's shown, with the lids on or off.
- If the browser refuses the clipboard, a dialog shows the same text, selected.

## The rules, and how they're checked

A *load* is what a pool's bowls hold, and a *sheet* is all that the player has done in that pool. A *clue* is a bump's two kicks, to the millimeter. A trail's *figure* is its speed and course.

The proofs about readings, stars and the seal cover the moves on a sheet, but not saving it:
- If a save fails, the player is warned and the game goes on. A reload then takes back the unsaved moves, even a slide or lifting the lids, and until then that tab may miss what other tabs do. So stars or a seal can be won after seeing more help, or the answer.
- A pool whose saved sheet is damaged starts afresh, and so does every pool if the save can't be read at all. A player can also edit or clear the browser's storage.
- If two tabs save within a few milliseconds, one move may be lost.

**Each bowl holds a fixed whole number of pearls, and the counts add up to the announced total.**
- Proved: in every load each count is from 0 to 6, Ash's is 0, and they add up to its total. Every bump of every slide goes by that load's weights.
- Only tested: a pool's number always deals the same load, and the page shows that load's total and its pearls.

**Collisions between bowls conserve momentum.**
- Proved, for a whole slide: the bowls set out from their places, with just the slid one moving. A velocity then changes only at a bump, or by the rim's rebound. At each bump one bowl gains exactly the momentum that the other loses. Velocities are whole numbers of nanometers, so this has no tolerance.
- Proved, for each bump: its kicks are those of an elastic bump at the speed that the bowls closed. Each bowl's velocity really changes by its kick, straight away from the other, to a thousandth of a millimeter. This part takes it that the centers are about 96 mm apart, and that neither bowl goes over 200 mm a flash.
- Only tested: that bumps meet those two conditions. Also finding when bowls touch each other or the rim, that they stay apart and inside it, the rim's angle of rebound, that energy is kept, that each slide starts where the last one ended, and that the trails are drawn from those velocities. The rim and the final coasting do take momentum from the bowls.

**In every direct hit, one pearl more or less in either bowl shows on the ruler.**
- Proved, for all loads and all allowed speeds: one pearl more or less, in either bowl, changes both bowls' kicks, even when they're rounded to the ruler's millimeter. The first bump of a slide that's forecast as direct always gives a clue, and given either bowl's count, just the true count for the other fits it. And no clue from any bump rules out the true counts.
- Only tested: that each hit which the page calls direct happens as forecast while the lamp flashes, and meets those proofs' conditions on speed and distance. Also which other bumps give a clue, and that the notebook shows each clue and checks the written counts against it. In dealt pools, one pearl changes what the page's ruler reads of both bowls, on their dots or their pace marks.

**Pace marks show only how a bowl really moved, and nothing before a slide tells whether it will need them.**
- Checked by the compiler: neither the marks nor the forecast can look up a count or a weight.
- Only tested: which bowls get marks, and that a pair is one flash of the bowl's real velocity, on its real course. Also that marks are in sight but for where a pearl lies, that they appear only once the slide has been watched, and that the ruler reads them.

**With "Ruler only", the notebook has just what the player has measured or been given.**
- Proved: whatever has been measured, the slid bowl's first trail has the slide's own figure, and a bowl whose gap would read 0 mm has 0. Any other trail has the reading that's noted for it, or no figure. A bowl's part in a bump is worked just when the bump gives a clue and both of its figures are known, and it's made of those two.
- Proved: while the lids are on, a reading of a slide on the sheet is noted just if it's the trail's first, or is over more gaps. None is ever lost or changed otherwise.
- Proved: a length over its gaps comes to the nearest number of tenths, and a half rounds up. Writing that out is tested for every length and number of gaps that a trail can have.
- Only tested: the ruler's lengths and courses, which presses note them and for which trail, and the sums that make a kick of two figures. Also that the close-up, its arrows and the table show those and no more.

**Every bump that gives a clue can be worked by hand, and in a direct hit one pearl still changes both kicks.**
- Only tested. In generated games, going round the trails as M does works every such bump, to nearly its true kicks. Direct hits are tried for every two counts and every speed, on four bearings, dead on and at both edges of the aim, and read over each number of gaps from 1 to 24.

**A pool has the seal only if its notebook never gave more than "Ruler only" while the lids were on.**
- Proved: a sheet has the seal just when it's by hand, the lids are off and every count is right. It comes to be by hand only at its first slide. If it's ever free of "Ruler only" with a slide made and its lids on, no later moves bring it the seal. The page's step that gives up a seal runs only after the player has said yes to a question.
- Only tested: that the page tells the sheet which level a slide was made with, and keeps the notebook at "Ruler only" while the sheet says so, in every tab. Also that the question is about the seal, that more help waits if giving up the seal can't be saved, and the top bar's count of seals.
- Before the first slide any level may be shown, since there's then nothing to tell but the ways to share out the total.

**A copy has every bump of the notebook, once and in order, and changes nothing.**
- Proved: given the notebook's list of bumps, a copy has two rows for each, in that order, and no others. Each row has its bump's label, its bowl and the written count, and no kick if the bump has too few dots. With "Ruler only", its speeds, courses and kicks are just those that are given, noted or worked, and there's no count of the ways.
- Checked by the compiler: copying writes nothing to storage.
- Only tested: that the list has each watched bump in the order that they happened, and that the page passes on the level that's shown. Also the figures at the other levels, which are compared with the ruler's, which cells are empty there, turning the rows into text, and that the page is as it was after a copy.
- The tests refuse the clipboard through a fake. A refusal by the browser itself, and that the dialog's text is selected, were only tried by hand.

**No tag hides another tag, a bowl or a pearl.**
- Proved, for any size of screen: each tag that's laid out is wholly in the picture, and clear of every other tag, every resting bowl and every place that's laid out for a lifted lid. That's checked each time a tag is placed, and one that finds no clear place is left off.
- Only tested: that tags are also clear of pace marks and written counts, that none jumps when the lids come off, that each is near its bump, and that one moves or is left off only for want of room. Also that the page paints a tag where it was laid out, and that a tap there chooses it.

**With the lids off, the picture shows each bowl's true pearls, and only the stars that were won look won.**
- Only tested. In generated games each lid is on its own bowl's edge and clear of the other bowls, the lids and the pace marks, and in generated huddles no letter is covered. The pearls are read back from the page with a bowl on each side of them, under pace marks and on a measured trail.
- test/contrast.mjs reads the screen's pixels with forced colors, light and dark: the stars, the bars, the arrows, the words, and what's chosen.

**A key that's meant for the game never changes the level of help or a count.**
- Only tested: each key, also held and with Shift, with the focus on either kind of list, a count or the slider.

**Neither a second finger nor a button that has moved ever spends a slide.**
- Only tested: three fingers that come and go at random, the controls' places under each kind of sentence at 14 widths from 320 px, and a second tap after a speed or "Next pool" has scrolled the page. The fingers and the phones are emulated.

**The sheet is fair.**
- Proved: it has at most seven slides. It earns stars just when the lids are off and every count is right, and then as many as step 4 says.
- Proved: no move loses a sheet, takes back or changes a slide, or changes a sheet whose lids are off. A move changes only the count, the reading, the slide, the seal or the lids that it names, and no other pool's sheet.
- Checked by the compiler: one function saves the sheets, two save the settings, and nothing else writes to storage. That the first just makes one move on the newest save is only tested.
- Only tested: the notebook's count of the ways that still fit, which is compared with trying every load. Also reading a save back: a sheet that breaks a rule is left out, the others are kept, and the player is told.

**While the lids are on, only the total and the bowls' motion give the counts away.**
- Proved: until its lids are off, a sheet tells the page only the load's total, and earns no stars or seal, whatever counts are written. Two bowls that meet in the same places at the same velocities ring the same notes, whatever they hold.
- Checked by the compiler: only state/game and the logbook's counts of stars and seals can deal a load, and only the modules that package.stet lists can look up a bowl's count or weight in one. The aiming guide and the sound aren't among them.
- Only tested: that state/game passes on just what the player is told, and the slides as they played out, so that the picture and the labels have no load to read. Two pools with one total and no hidden count in common have the same words, the same aiming guide and the same look of a closed bowl.

**A saved game plays out as it did when it was saved.**
- Only tested: one save of seven slides is pinned with its resting places and its clues, both in the rules and in the page. So is a digest of 300 more games, which notices a nanometer's change in the bumps. A game that was saved before there were pace marks gains the clues of its direct hits, and nothing else. One from before there were readings has none, and isn't by hand.

The proofs are about calls that return, and don't rule out a panic, or a slide that never finishes playing out. Neither came up when a million random slides were tried once. What a press lands on is tested in generated games, on screens of all sizes. Page tests cover dragging, touch, the keys, saving, two tabs and a phone's screen, and read back the figures, the dots and the pearls. No test listens to the sound.

## The code

| In site/src | What's there |
|-|-|
| bowls, collision, glide, ruler | The loads, a bump, playing out a slide from touch to touch, and what the ruler can tell apart |
| sheet, logbook | What the player has done, which is all that's saved of a game |
| plane, layout, slide, aim, tags, lid_layout, spot | Places, aiming, where the tags and the lifted lids go, and what a press lands on |
| measure, pace, clues, notes, wording, chime | What the trails show, and how a bump sounds |
| readings, hand | What the ruler says of a trail, and the kicks that are worked from that |
| report, copier | The notebook as text, and the clipboard that it goes to |
| proofs/ | The lemmas about a bump's rounding |
| state/ | The page's vars, and what changes them |
| paint/ | The pictures on the canvases |
| views/ | The markup and its styles |

A save holds only the slides, the counts, the readings and whether a pool is by hand and finished. The rest is played out again from the pool's number. So a change to the deal, the layout or the physics changes the games that people have saved, and makes saves.tests fail.

The page uses Stet's look, data table, dialog, toasts, tooltips, shortcuts and icons. It leaves three parts that might have fitted:
- **Tabs.** The row of slides changes the pool and the close-up, while the table under it lists every slide, so there's no one panel. Before the first slide, none is selected.
- **Zoomable, and its gestures.** A drag on the pool already aims or measures. The ruler snaps to the dots, so there's no need to zoom.
- **Menus.** The choices are plain words and numbers, which the browser's own select handles.
