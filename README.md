# Covered Bowls Adrift

This is a puzzle in a web page, for anyone who likes physics or pool. Seven lidded bowls float on a round pool, and you're told only that Ash is empty and how many pearls there are in all. You knock the bowls together, measure their trails, and work out how many pearls each one hides.

It's written in Stet, and these commands run it from the project's top.

    stet run --watch                  # serves it at http://127.0.0.1:8080
    stet prove --thorough             # proves the claims
    stet test --thorough --scripts    # runs the tests, which need Node 22.15 and Chromium
    stet release                      # writes the site to site/dist

## How to play

1. **Slide a bowl** by dragging it toward another, or with the buttons or the keys. You have seven slides. If the page says "will hit … directly", the first bump is a *direct hit*, which tells you most.
2. **Measure its trails.** A lamp leaves a dot at every flash, so a gap is a speed. Tap a trail to lay the ruler along it, drag from dot to dot, or press M for each trail in turn.
3. **Weigh the bowls.** A bowl weighs 1, plus 1 for each pearl. Its *kick* is how much a bump changes its velocity, and weight × kick is the same for both bowls.
4. **Write your counts, and lift the lids.** Fewer slides earn more stars.

The notebook beside the pool does the sums with "Full help", gives just the speeds and kicks with "Readings only", and leaves you to work *by hand* with "Ruler only", which can earn a *seal*. The page's "How to play" lists the keys.

### An example

1. Open http://127.0.0.1:8080/?pool=7 in a browser that hasn't played before. The pool has 22 pearls, the speed is 60, and the page says "Ash will hit Fern directly."
2. Press Slide, and wait for the bowls to halt. The notebook opens on that hit, which is bump 1a.
3. Press Fern's "after" in the notebook. The ruler says "Fern went 330 mm in 11 gaps: 30.0 mm a flash, on a course of 310°." Fern was at rest, so its kick is 30.
4. Press Ash's "after". The ruler says "Ash went 270 mm in 9 gaps: 30.0 mm a flash, on a course of 130°." Ash arrived at 60 and went straight back at 30, so its kick is 90.
5. Ash weighs 1, and 1 × 90 = 3 × 30. So Fern weighs 3, and holds **2 pearls**. Choose 2 for Fern, and the notebook marks 1a with "balance".

## What is proved, and what is only tested

A *sheet* is all that the player has done in a pool. A *clue* is a bump's two kicks, to the millimeter, and a trail's *figure* is its speed and course.

These things are proved:
- **The counts** are from 0 to 6 and add up to the total, Ash's is 0, and every bump goes by them.
- **Momentum** is conserved exactly at each bump. The bowls set out from their places with just the slid one moving, and only a bump or the rim then changes a velocity.
- **Kicks** are those of an elastic bump. Each velocity changes by its kick, straight away from the other bowl, to a thousandth of a millimeter. That takes it that the centers are about 96 mm apart, and that no bowl goes over 200 mm a flash.
- **One pearl** more or less, in either bowl of a direct hit, changes both kicks in whole millimeters, if the bowls close at an allowed speed. Such a hit always gives a clue, and given one bowl's count, just the other's true count fits it. No clue from any bump rules out the true counts.
- **The secret** is kept until the lids are off: a sheet tells the page only the total, and earns nothing. A bump's sound goes only by the two bowls' names, places and velocities.
- **By hand,** a trail has just the figure that's given or noted. A kick is worked from two of those, just when both are known and the bump gives a clue. A reading is kept or replaced only as the rules say, and a speed is rounded as they say.
- **A sheet** has at most seven slides, and earns just the stars and the seal that the rules give. A move changes only what it names. None loses a sheet, changes a slide, or changes a sheet whose lids are off.
- **The seal** can't be regained once a sheet with a slide isn't by hand. The page gives one up only after the player has said yes to a question.
- **A copy** has two rows for each bump in the notebook's list, in order, and no others. Each has its label, bowl and written count, and no kick without a clue. With "Ruler only" it has just what's given, noted or worked, and no count of the ways.
- **A tag** is wholly in the picture, and clear of the other tags, the resting bowls and the places that it's given for the lifted lids. That's checked each time one is placed, and a tag with no clear place is left off.

The compiler also checks that only the modules which package.stet lists can look up a count or a weight, so the forecast, the pace marks and the sound can't. It checks that just three functions write to storage, and that copying doesn't.

The proofs don't cover saving. Nor do they rule out a panic or a slide that never ends, though neither came up in a million random slides. Every other rule is only tested, and that includes these:
- The physics finds each touch, keeps its energy, and keeps the bowls apart and inside the rim. Its bumps meet the proofs' conditions, and a direct hit happens as forecast while the lamp flashes.
- The right bumps give clues and pace marks, and the count of ways agrees with trying every way to fill the bowls.
- The ruler reads true lengths and courses, and notes them for the right trail. The kicks that are worked from them are nearly true, and one pearl still changes both in a direct hit.
- The page shows what the rules work out, at the right level of help in every tab, and gives no count away. It tells the sheet which level a slide was made with, and lists each watched bump in order.
- A copy's figures at the other levels agree with the ruler's, and its rows are written out faithfully.
- Lids and tags are painted where they're laid out, the pearls show whole, and a press lands on what it's meant for.
- Each save is one move on the newest sheet, and a saved game plays out as it did. One game of seven slides is pinned for that, with a digest of 300 more.

A refusal of the clipboard is tested through a fake. The browser's own refusal, and the selected text in the dialog, were only tried by hand. No test listens to the sound.

## The rules

### Pools and counts

- Pools are numbered from 1 to 999999, and `?pool=12` is the same puzzle for everyone. An address with no such number resumes the pool that was last played. "Next pool" opens the next that's unfinished, and goes round from the last to the first.
- Each bowl holds a fixed count from 0 to 6, and the counts add up to the announced total. Another bowl besides Ash may turn out to be empty.
- No count is dealt to more than two of the six hidden bowls, and at most one of them is empty. The player isn't told that, so the count of ways that still fit includes some that are never dealt.
- While the lids are on, only the total and the bowls' motion give the counts away.
- Lifting the lids ends a pool. A right answer earns three stars within two slides, two within four, and otherwise one.

### Sliding

- A pool allows seven slides, each at 40 to 70 mm a flash. None can be taken back, and each starts where the last left the bowls.
- Bumps are elastic and conserve momentum. The water has no drag while the lamp flashes, so gaps are even. The rim and the final coasting do take momentum from the bowls.
- After 24 flashes the bowls coast to a halt. A bump while they coast leaves no dots, and isn't in the notebook.
- The keys and buttons turn the aim a degree at a time, and a pointer can aim more finely.
- A drag that starts on a bowl slides it, even where a dot lies under it. One that starts on a dot beside the bowl measures, and so does a tap or a drag on a pace mark that lies over it.
- A second finger anywhere on the page calls a press off, so that nothing is slid or noted. The pool takes no new press until every finger has lifted.
- The sentence under the pool always has room for its longest form, so the controls don't move. If a press scrolls Slide under the finger, Slide is disabled for a second.
- The game's keys work while a closed list has the focus, and none of them changes the level of help or a count. The arrow keys still work a list, and so does a digit in a list of counts. An open list or a dialog keeps its keys.

### Measuring

- The keys and buttons lay the ruler along a whole trail, and a pointer can measure between any two places.
- The ruler reads to the millimeter. A speed is the shown length over the gaps, to the nearest tenth. A half rounds up there, in a kick that's worked by hand, and in the close-up's ratio of two weights.
- On two dots of one trail, or on pace marks, the ruler also gives the bowl's *course*. That's the way it moved, to the nearest degree clockwise from the top of the picture. A length of 0 mm has none.
- Such a reading is noted for its trail at every level of help, until the lids are off. A drag counts once it's let go, unless it's called off. A trail keeps its reading over the most gaps, and the earlier of two over as many.
- A slow bowl's dots are smaller, so that on a desk's screen they can be counted at 8 mm a flash. Much slower ones run together, but the ruler still counts their gaps.

### Direct hits and pace marks

- A direct hit always gives its clue, and one pearl more or less in either bowl shows on the ruler.
- If either bowl turns again before it has left two dots, it gets two *pace marks*. They're bars in its color, one flash apart, as if it had gone straight on. A bowl whose gap would read 0 mm is stopped dead, and gets none.
- The first mark is where the bowl was at the hit. If the second would then be out of the picture, both are set back along the same course.
- Nothing before a slide tells whether it will need marks. They appear once it has been watched, and like the tags they're put away during a replay.
- At any other bump, a bowl that leaves fewer than two dots between turns can't be measured. The notebook says "too few dots", and gives that bump no clue, kicks or arrows.

### "Ruler only" and the seal

- With "Ruler only", the notebook has just what's noted or given. It shows "?" for what's still to measure, and "–" where there are too few dots.
- The slid bowl's first speed and course are given, and so is the 0 of a bowl that's at rest or stopped dead. Measuring doesn't change those. A trail between two bumps serves both, even if it was read on pace marks.
- A bowl's arrows and kick come from its "before" and "after" as they're shown. The table gives a bump's kicks once both are worked, and every bump with a clue can be.
- A pool whose first slide is made with "Ruler only" is played by hand, and a right answer there earns the seal. The level before that slide doesn't matter, and neither do counts that were written. An answer with no slide earns no seal.
- Such a pool stays at "Ruler only" in every tab while its lids are on. Choosing more help asks first, and gives up the seal for good. If that can't be saved, the help waits until it can, since a reload would bring the seal back.
- Lifting the lids leaves that tab at "Ruler only" until a level is chosen, or the pool is left or reloaded. Any level can then be chosen, and the seal stays.

### Copying the notebook

- "Copy the notebook", the clipboard button beside the level of help, copies plain text for a spreadsheet and changes nothing. The text has the pool and its total, eight headings, two rows for each bump from the oldest on, and the sentence on the ways that still fit.
- The button is disabled until the notebook has a bump. A slide that's being watched for the first time isn't in the notebook or the copy, nor is one that another tab adds meanwhile.
- A row has the speeds and the kick as the close-up writes them, a course for each speed but 0, and the count that the player has written. Where the close-up has "–", "?" or no kick, the cell is empty.
- The copy goes by the level that's shown, with the lids on or off. So with "Ruler only" it gives no more than the notebook does, and has no sentence on the ways.
- If the browser refuses the clipboard, a dialog shows the same text, selected.

### The picture

- A bump's tag lies 50 mm to one side of it. If it would hide a tag, a bowl, a lid, a count or a pace mark there, it moves to the nearest clear place, off the dots if it can, and a thin line joins it to its bump. It goes no farther than 120 mm and its own width, and is left off if there's no room that near.
- Room is always kept for each bowl's written count and lifted lid, so that no tag jumps when they appear.
- The lids come off in turn, from Ash to Gold, and each lies on its bowl's edge at the upper right. If another bowl, a lid or a pace mark is there, it goes round to the nearest clear place, or else the clearest. So it may move when another slide is shown or replayed.
- With the lids off, each bowl shows its true pearls, and only the ruler lies over a pearl or a lid's letter. A pace mark or a measured dot passes under them, and can still be pressed there.
- In the close-up a kick is in its bowl's color. Ash's is turquoise, since the other arrows are white.
- With forced colors, a star that isn't won is hollow, and the chosen count is ringed. The bars take the text's color, and the close-up's arrows keep their own ground.

### Saving

- The browser keeps a sheet for each pool: its slides, its counts, its readings, and whether it's by hand and finished. The rest is played out again from the pool's number, just as it was when it was saved.
- A game from before there were pace marks gains the clues of its direct hits, and nothing else. One from before there were readings has none, and isn't by hand if it has a slide.

## Known limits

- On a large phone held sideways, Slide shows only at the end of the page's scroll. On a shorter screen, so does the sentence under the pool.
- One finger's swipe from a bowl slides it, even if it was meant to scroll.
- The ratio from a kick of 5 or 6 can point to a wrong count.
- If a save fails, the player is warned and the game goes on. A reload then takes back the unsaved moves, even a slide or lifting the lids, and until then that tab may miss what other tabs do. So stars or a seal can be won after seeing more help, or the answer.
- After a failed save, a tab stops saving if another tab saves first.
- If two tabs save within a few milliseconds, one move may be lost.
- A pool whose saved sheet is damaged starts afresh, and the player is told. So does every pool if the save can't be read at all.
- The answer is worked out in the browser, so nothing stops a player from digging it out, or from editing or clearing the save.
- Stet's pages are experimental, and this one has only been tried in Chromium, with phones and forced colors emulated.

## A map of the code

The rules are plain functions at the top of site/src, and most have a .tests file of the same name.

| In site/src | What's there |
|-|-|
| bowls, layout | These deal a pool's counts, which are its `Load`, and place its bowls. |
| plane, slide, aim | These have the places on the water, a slide and its speed, and the forecast. |
| collision, glide | These play out a slide from touch to touch. A `Leg` is a straight part of a path, and a `Trail` says which one. |
| precision, proofs/ | These prove what whole millimeters can tell apart, and how a bump is rounded. |
| ruler, pace, readings | These lay the ruler on dots or pace marks, and say what it reads. |
| clues, entries, hand | These make the notebook's clues and entries, and the kicks that are worked by hand. |
| figures | This chooses a bowl's figures in a bump, for the close-up, the table and the copy. |
| report, copier, wording, chime | These make the copy, the sentences and the tones. |
| sheet, logbook | These hold what the player has done, which is all that's saved of a game. |
| tags, lid_layout, spot | These say where the tags and the lifted lids go, and what a press lands on. |
| state/ | This has the page's vars. In it, level says which help is shown, and stray_slides has the guards against a slide that wasn't meant. |
| paint/ | This draws on the canvases, and scene lists the pool's layers in order. |
| views/, app | These have the markup and its styles. |
| page_tests/ | This has a file of page tests for each topic, and player.tests has the steps that they share. |
| sample_games.tests | This has the pools and generated games that tests share. |
| one_pearl_shows.tests | This tries direct hits with the ruler, in dealt pools. |
| saves.tests | This fails if a change to the deal, the layout or the physics rewrites the games that people have saved. |

The page uses Stet's look, data table, dialog, toasts, tooltips, shortcuts and icons. It leaves three parts that might have fitted:
- **Tabs** are left because the row of slides changes the pool and the close-up, while the table under it lists every slide, so there's no one panel. Before the first slide, none is selected.
- **Zoomable** is left because a drag on the pool already aims or measures, and the ruler snaps to the dots.
- **Menus** are left because the choices are plain words and numbers, which the browser's own select handles.
