# Reviews

## 2027-01-08, at 0928932

I played the released page in Chromium by mouse, touch and keys, on screens from 320 to 1440 px wide. I tried double presses, leaving in the middle of a slide, Back, odd pool numbers, two tabs, full storage, a save that's cut short, a save of 500 long games (a move takes 0.1 s), and the real clipboard, allowed and refused.

I also played 10,000 games of seven slides through the rules, and found nothing wrong there. Each of 52,140 direct hits settled its count. No clue ruled out the truth, each could be worked by hand to within 2 mm, and no bowls came to rest overlapping or outside the rim.

### Bugs, worst first

**1. Just after a level of help is chosen, the game's keys change the level, and that can cost the seal.**
- Input: in a fresh browser, open pool 7. Click the list of levels, choose "Ruler only" (I used Down, Down, Enter), and let the list close. Press F to aim Fern, and click Slide. Write 5, 2, 6, 6, 2 and 1, and lift the lids.
- Right: the level stays at "Ruler only", and the answer earns the seal. "How to play" says that a bowl's letter aims it.
- Seen: F changes the level to "Full help", with no question, and leaves Ash aimed. Slide then spends a slide on Ash and shows 90 : 30. The answer earns no seal, and the pool can't be played again.
- Also seen: make pool 7's opening slide with "Full help", and then choose "Ruler only". M measures nothing. R doesn't replay, but changes the level to "Readings only", which shows the kicks. M and B do nothing after a count is chosen in the close-up, either. A click on the water brings the keys back.

**2. A lifted lid can hide a pearl in the next bowl.**
- Input: open pool 18, make the opening slide at 60, and lift the lids.
- Right: Ember shows its six pearls. The open bowls are the puzzle's answer, and the owner has already called it a fault when a tag covered a pearl.
- Seen: Ember shows five, while the list says "6 pearls". Brick's lid lies in Ember and covers the sixth wholly. In pool 535, Fern's lid does the same to Cobalt. By the bowls' places, a lid covers the middle of a pearl after 135 of the first 20,000 opening slides.

**3. After a failed save, a pool can get the seal though its notebook gave full help.** The page does warn that it couldn't save.
- Input: open pool 7, fill the site's storage, and make the opening slide with "Full help", which shows 90 : 30. Free the storage, and reload. Choose "Ruler only", slide, write 5, 2, 6, 6, 2 and 1, and lift the lids.
- Right: no seal. README.md says that a pool has it only if its notebook never gave more than "Ruler only" while the lids were on.
- Seen: three stars and the seal.
- Also seen, with no reload: begin pool 7 by hand, fill the storage, press M, and free the storage. In a second tab, choose "Full help" and give up the seal, which is saved. A right answer in the first tab still shows "By hand" and counts one seal, though that isn't saved.

### For the owner to decide

- **Should the lids come off when that can't be saved?** Begin pool 7 by hand, fill the storage, press M, and lift the lids with no counts. The answer is shown. With the storage freed, a reload puts the lids back on, and that answer earns three stars and the seal.
- **Should a tab recover from a failed save?** By itself it does. But if another tab saves first, its next move isn't saved, though there's room again, and it doesn't see the other tab's moves. Its warning stays up, and the other tab's progress is safe.
- **Should "Full help" give a ratio for a kick as small as 5?** After pool 6785's opening slide, 1b says that Fern "weighs about 7.6 times as much" as Ash, though no bowl weighs over 7. In pool 7638, 1b says 6.6 for Cobalt, which weighs 6, so a player who rounds it writes a pearl too many. About 3 in 1,000 of the ratios against Ash round to the wrong weight.
- **Two gaps that README.md names are as it says.** Moves timed for the same instant in two tabs lost one of the two in 12 tries of 12, and 100 ms apart lost none, so a player is unlikely to meet that. A save that lacks just its last character starts every pool afresh, with a warning, and the page offers no way to get them back.

## 2027-01-08, a second review, at bdf4ba8

The code is as the first review had it, so I didn't try its bugs again. I played the released page in Chromium, with phones and high contrast emulated. I tried short and sideways screens, two fingers, a drag that's let go outside the pool, the keys behind a dialog and on the counts, the slider and the table, storage that the browser blocks, reduced motion, and going Back to a cached page after another tab had played.

I also made 9,500 random presses, drags and keys in 62 visits, and compared the page with its save after each. They always agreed, with no panic and no slide lost. Through the rules, I tapped the dots of 4,000 first slides, wherever no bowl or tag was in the way. Each dot of a trail with two or more measured its own trail, or pace marks that lay there.

### Bugs, worst first

**1. On a phone, Slide jumps under a finger that's aiming Gold, and a slide is spent.**
- Input: at 390 × 844, open pool 1, make the opening slide, and tap Brick's trail. Tap the G button under the pool, 5 px below its middle (it's 36 px high). Half a second later, tap the same place, to aim at the next bowl.
- Right: "Gold will hit Cobalt directly", and no slide is made. That's what the same two taps do when no ruler is laid, and "How to play" says to press a bowl's letter again for the next.
- Seen: at the first tap all the buttons move up 22 px. The second tap presses Slide, and sends Gold at Ember. That can't be taken back, and it's the last of the two slides that three stars allow. It's the same at widths of 360 and 412. A tap on the button's very middle is safe, but one 3 px lower isn't.

**2. On a large phone that's held sideways, the speed and Slide stay off the screen until the page's very end.**
- Input: at 915 × 412, open pool 1, and drag Ash at Brick. Scroll down to set the speed for the next slide.
- Right: the controls under the pool come into view as the page scrolls. At 844 × 390 they do after 70 px.
- Seen: the notebook scrolls, but the pool stays put, with the speed and Slide just below the screen's edge. Slide shows only in about the last 40 px of an 809 px scroll, and nothing hints that it will. It's the same at 896 × 414 and 932 × 430.
- At 915 × 330, which allows for a browser's bars, the sentence under the pool is kept off the screen too. So neither "will hit … directly" nor the ruler's speed and course can be read until the page is scrolled to its end.

**3. In high contrast, a wrong answer shows three stars.**
- Input: with forced colors on, as Windows' contrast themes have them, open pool 7, make the opening slide, and lift the lids with no counts.
- Right: no star looks won. README.md says that only a right answer earns any.
- Seen: three solid black stars, over "0 of 6 counts right." In that light theme the close-up also loses its "before" and "after" arrows, and its two bars of weight × kick.

### For the owner to decide

- **Should a pinch or a swipe spend a slide?** At 390 × 844 in pool 1, put one finger on Ash and another on the water, and spread them. Nothing zooms, and Ash is slid at the rim. The pool fills the phone's width, and the counts are below it, so a player may also swipe there to scroll. Of 60 upward swipes from random places on the pool, 10 spent a slide. README.md does say that a drag from a bowl slides it.
- **Should pace marks stay over the pearls once the lids are off?** On that phone, in pool 2329, slide Fern directly at Ash at 60, and lift the lids. One of Fern's marks covers about half of Brick's only pearl. The owner asked for marks to be always in sight, and this was 1 first slide in 3,000.
- **More on the first review's question about small kicks.** After pool 2073's opening slide, 1c reads 6 : 6, and says "The kicks match, so the two weigh about the same." Brick holds 5 and Fern holds 6. That's said of unequal bowls after 5 of the first 20,000 opening slides.
