// The keyboard's shortcuts. They act on the swing under the cursor, so it needn't be clicked first.
import widgets/shortcuts { Command }

import ./finder
import ./pinboard
import ./playback
import ./probe
import ./sharing
import ./test_switch

pub type Order = pin | find_loop | replay | pause | long_test | copy_link

pub const commands: List<Command<Order>> = [
  Command { id: :pin, label: "Pin the swing under the cursor", keys: "p" },
  Command { id: :find_loop, label: "Find a loop nearby", keys: "l" },
  Command { id: :replay, label: "Replay from the start", keys: "r" },
  Command { id: :pause, label: "Pause or play", keys: "k" },
  Command { id: :long_test, label: "Turn the long test on or off", keys: "t" },
  Command { id: :copy_link, label: "Copy a link", keys: "c" },
]

var listener = shortcuts.Listener()

pub fn run_shortcut(event: KeyEvent) {
  order = @listener.press(event, commands) else return
  match order {
    :pin => pinboard.pin_watched_spot()
    :find_loop => if finder.can_find_loop { finder.find_loop() }
    :replay => probe.replay()
    :pause => playback.toggle_pause()
    :long_test => test_switch.toggle()
    :copy_link => sharing.copy_link()
  }
}
