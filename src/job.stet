// Keeps the watch from being suspended, alarm and all, for using its terminal from the background.
// It can be put there at any time, since Ctrl-Z stops a script that started it.
import exec { Exec }
import net
import tasks
import unix

const poll_interval = 100ms

// These return none if the stream isn't a terminal. Each call opens a descriptor.
pub fn keyboard() -> net.ConnId? {
  if Terminal.is_terminal(:input) and Exec.standard_stream(:input) is :ok(id) { id } else { none }
}

pub fn display() -> net.ConnId? {
  if Terminal.is_terminal(:output) and Exec.standard_stream(:output) is :ok(id) { id } else { none }
}

// Returns what's typed while the watch is in the foreground, or none if the task is canceled. It
// polls, since a read that was left waiting could outlast the watch's turn at the terminal.
pub fn read(terminal: net.ConnId) -> List<u8>? {
  var typed = List<u8>()
  loop {
    if not is_in_background(terminal) {
      // Ctrl-D reads as the end of the input, but the crew can go on typing after it.
      _ = Net.read_some(terminal, edit typed, 4096)
      if not typed.is_empty() { return typed }
    }

    if tasks.sleep(poll_interval) is not :woke { return none }
  }
}

// A job in the background may print, except after `stty tostop`.
pub fn wait_to_print(terminal: net.ConnId) {
  while is_in_background(terminal) and Exec.modes(terminal) is :ok(modes) and modes.has(:tostop) {
    if tasks.sleep(poll_interval) is not :woke { return }
  }
}

fn is_in_background(terminal: net.ConnId) -> Bool {
  Exec.foreground(terminal) is :ok(group) and group != unix.Process.identity().process_group
}
