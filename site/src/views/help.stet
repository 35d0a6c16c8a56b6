// How to play, in brief and in full.
import icons { Icon }
import widgets/dialog
import widgets/shortcuts
import /site/src/glide { last_flash }
import /site/src/sheet { most_slides }
import /site/src/state/keys

// This fills the notebook until the first slide.
pub view Introduction() {
  <p class="lead">"How many pearls is each bowl hiding? Knock them together and see."</p>
  <ol>
    <li><b>"Slide a bowl."</b>" Drag it toward another and let go, or press Slide."</li>
    <li>
      <b>"Read the trails."</b>
      " A lamp leaves a dot at every flash, so wide gaps mean speed. Heavy bowls barely budge."
    </li>
    <li><b>"Write your counts,"</b>" and lift the lids."</li>
  </ol>
  <p>
    "An empty bowl weighs as much as one pearl. Start with Ash, whose weight you know, and look for a chain that bumps several."
  </p>
}

pub view HelpButton() {
  var is_open = false

  <button
    class="icon ghost"
    aria-label="How to play"
    data-tip="How to play"
    on.click={@is_open = true}
  >
    <Icon name={icons.circle_question_mark}/>
  </button>
  if @is_open {
    <dialog.Dialog class="guide" aria-label="How to play" on.close={@is_open = false}>
      <header>
        <h2>"How to play"</h2>
        <button class="icon ghost" aria-label="Close" on.click={@is_open = false}>
          <Icon name={icons.x}/>
        </button>
      </header>
      <Guide/>
    </dialog.Dialog>
  }
}

view Guide() {
  <h3>"Sliding"</h3>
  <p>
    "You have {most_slides} slides, of any bowls. Drag one toward its target, and let go. The aim snaps to a direct hit when it's close, and dragging back calls it off. "
    "The bowls glide freely for {last_flash} flashes of the lamp, and then coast to a halt, leaving no more dots."
  </p>
  <h3>"Measuring"</h3>
  <p>
    "Tap a trail to lay the ruler along it, or drag from one dot to another. A gap is a speed, in millimeters a flash. "
    "Dots change between solid and hollow at each turn. A bowl that turns twice in a moment leaves too few to measure, and a slower slide helps with that."
  </p>
  <p>
    "If that happens just after a direct hit, the bowl gets two "
    <b>"pace marks"</b>
    ": bars in its color, one flash apart, as if it had gone straight on. Measure them like any other gap."
  </p>
  <p>
    "The ruler also gives a bowl's "
    <b>"course"</b>
    ": the way it moved, in degrees clockwise from the top of the picture. So 90° is to the right, and 180° is straight down. "
    "While the lids are on, each trail keeps its reading over the most gaps."
  </p>
  <h3>"Weighing"</h3>
  <p>
    "A bowl weighs 1, plus 1 for each pearl. Its "
    <b>"kick"</b>
    " is how much a bump changes its velocity. "
    "Momentum is conserved, so weight × kick is the same for both bowls, give or take the ruler's rounding."
  </p>
  <p class="example">
    "Empty Ash arrives at 60 and bounces straight back at 36, which is a kick of 96. The other bowl leaves at 24. "
    "Since 1 × 96 = 4 × 24, it weighs 4, and holds 3 pearls."
  </p>
  <p>
    "A bump between two unknown bowls still gives their ratio, and the total settles the last one."
  </p>
  <h3>"Working by hand"</h3>
  <p>
    "With “Ruler only”, the notebook has just what you measure, and what's given: your slide, and the 0 of a bowl that's still. "
    "Once a bowl has a speed and a course before and after a bump, its kick is the arrow from one to the other."
  </p>
  <p>
    "Make a pool's first slide with “Ruler only”, and it's played by hand. A right answer then earns a "
    <b>"seal"</b>
    " beside its stars. Taking more help in that pool before the lids are off gives up its seal for good."
  </p>
  <h3>"Writing it up"</h3>
  <p>
    <b>"Copy the notebook"</b>
    ", the clipboard button at the notebook's top, copies every bump's speeds, courses and kicks with your counts, ready to paste into a spreadsheet. "
    "With “Ruler only”, what you haven't measured is left empty."
  </p>
  <h3>"Keys"</h3>
  <p>"A bowl's letter aims it at its nearest neighbor. Press it again for the next."</p>
  <shortcuts.Sheet commands={keys.commands}/>
}
