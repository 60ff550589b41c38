// The keyboard's shortcuts, and the help that lists them.
import widgets/shortcuts { Command }
import ./camera
import ./navigation
import ./replay
import ./selection
import ./session

pub type Action =
  | next
  | previous
  | worst
  | judder
  | earlier
  | later
  | zoom_in
  | zoom_out
  | show_all
  | replay
  | help

pub const all: List<Command<Action>> = [
  Command { id: :next, label: "Next stutter", keys: "n" },
  Command { id: :previous, label: "Previous stutter", keys: "p" },
  Command { id: :worst, label: "Longest freeze", keys: "l" },
  Command { id: :judder, label: "Nearest judder", keys: "j" },
  Command { id: :zoom_in, label: "Zoom in", keys: "w" },
  Command { id: :zoom_out, label: "Zoom out", keys: "s" },
  Command { id: :earlier, label: "Pan earlier", keys: "a" },
  Command { id: :later, label: "Pan later", keys: "d" },
  Command { id: :show_all, label: "Show all", keys: "0" },
  Command { id: :replay, label: "Replay or stop", keys: "r" },
  Command { id: :help, label: "This help", keys: "?" },
]

pub var shows_help = false
var listener = shortcuts.Listener()

// A list counts as a text field, but it has no caret, so these keys work there too.
pub fn press(event: KeyEvent) {
  has_caret = event.selection is not none

  // Even with Shift, a list would take one of these letters for the start of an option's name.
  is_listed = all.any(command => command.keys == event.key.lower_ascii())
  if event.in_text_field and not has_caret and is_listed and not event.alt {
    event.prevent_default()
  }

  run(@listener.press(KeyEvent { ..event, in_text_field: has_caret }, all) else return)
}

pub fn close_help() { @shows_help = false }

pub fn run(chosen: Action) {
  match chosen {
    :next => navigation.go_to(navigation.next)
    :previous => navigation.go_to(navigation.previous)
    :worst => navigation.go_to(session.analysis.worst(selection.subset, limit: session.limit))
    :judder => navigation.go_to_judder()
    :earlier => camera.center_on(camera.shown.time_at(0.25))
    :later => camera.center_on(camera.shown.time_at(0.75))
    :zoom_in => camera.zoom(2.0)
    :zoom_out => camera.zoom(0.5)
    :show_all => camera.show_all()
    :replay => replay.toggle()
    :help => @shows_help = true
  }
}
