// The keyboard's shortcuts. W, A, S and D move through time as they do in other profilers.
import widgets/shortcuts { Command }
import ./playhead
import ./selection

// About one frame, at 60 a second.
const frame_ms = 16

pub type Shortcut =
  | play
  | next
  | previous
  | forward
  | back
  | zoom_in
  | zoom_out
  | left
  | right
  | whole
  | help

pub const commands: List<Command<Shortcut>> = [
  Command { id: :play, label: "Play or pause", keys: "k" },
  Command { id: :next, label: "Next late arrival", keys: "n" },
  Command { id: :previous, label: "Previous late arrival", keys: "p" },
  Command { id: :forward, label: "Forward {frame_ms} ms", keys: "." },
  Command { id: :back, label: "Back {frame_ms} ms", keys: "," },
  Command { id: :zoom_in, label: "Zoom in", keys: "w" },
  Command { id: :zoom_out, label: "Zoom out", keys: "s" },
  Command { id: :left, label: "Pan left", keys: "a" },
  Command { id: :right, label: "Pan right", keys: "d" },
  Command { id: :whole, label: "Show the whole route", keys: "f" },
  Command { id: :help, label: "Open this guide", keys: "?" },
]

var listener = shortcuts.Listener()

pub var is_guide_open = false

pub fn show_guide(is_open: Bool) { @is_guide_open = is_open }

pub fn press(event: KeyEvent) {
  shortcut = @listener.press(event, commands) else return
  match shortcut {
    :play => playhead.toggle_play()
    :next => selection.go_to_arrival(selection.next else return)
    :previous => selection.go_to_arrival(selection.previous else return)
    :forward => playhead.go_to(playhead.now + frame_ms)
    :back => playhead.go_to(playhead.now - frame_ms)
    :zoom_in => playhead.zoom_at_playhead(1.5)
    :zoom_out => playhead.zoom_at_playhead(1.0 / 1.5)
    :left => playhead.pan(-0.1)
    :right => playhead.pan(0.1)
    :whole => selection.show_whole_route()
    :help => show_guide(true)
  }
}
