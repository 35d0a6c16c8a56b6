// The keyboard. The arrow keys are left to the lists, the sliders and the radio buttons.
import browser
import widgets/shortcuts { Command }
import /site/src/bowls { Bowl }
import /site/src/slide { Speed, degree }
import ./aiming
import ./pointer
import ./study

pub type Order = pick(Bowl) | turn(i32) | speed_up(i32) | slide | measure | replay | put_away

pub const commands: List<Command<Order>> = [
  Command { id: :turn(-degree), label: "Turn left", keys: "," },
  Command { id: :turn(degree), label: "Turn right", keys: "." },
  Command { id: :speed_up(-1), label: "Slower", keys: "j" },
  Command { id: :speed_up(1), label: "Faster", keys: "k" },
  Command { id: :slide, label: "Slide", keys: "s" },
  Command { id: :measure, label: "Measure the next trail", keys: "m" },
  Command { id: :replay, label: "Replay", keys: "r" },
  Command { id: :put_away, label: "Put away the aim and the ruler", keys: "escape" },
]

live picks = Bowl.all.map(bowl => Command {
  id: Order.pick(bowl),
  label: "Aim {bowl.title}",
  keys: bowl.initial.lower_ascii(),
})

var listener = shortcuts.Listener()

// A list keeps its keys only while it's open.
fn order_for(event: KeyEvent) -> Order? {
  all = commands + @picks
  list = browser.event_of(event.handle)?.target?.as<HTMLSelectElement>()
    else return @listener.press(event, all)

  // A browser that doesn't know this selector sends the page no keys from an open list.
  if list.matches(":open") catch _ { false } { return none }

  // A closed list would jump to the choice that begins with a letter, even with Shift held.
  is_letter = event.key.size == 1 and event.key[0] is 'a'..='z' | 'A'..='Z'
  if is_letter and not (event.ctrl or event.meta or event.alt) { event.prevent_default() }
  @listener.press(KeyEvent { ..event, in_text_field: false }, all)
}

pub fn press(event: KeyEvent) {
  order = order_for(event) else return
  match order {
    :pick(bowl) => aiming.pick(bowl)
    :turn(amount) => aiming.turn(amount)
    :speed_up(amount) => aiming.set_speed(Speed.of(aiming.speed + amount) else return)
    :slide => aiming.launch()
    :measure => study.measure_next()
    :replay => study.replay()
    :put_away => {
      pointer.cancel()
      aiming.put_down()
      study.lay_ruler(none)
    }
  }
}
