// Prints for the crew from a task of its own, since a terminal that's stuck mustn't stop the watch.
import io
import queue
import time
import ./job

const max_waiting = 1000

pub shared port Screen = queue.Queue<Text> { handle }

fn waiting(take request: queue.Request<Text>) -> queue.Response<Text> { Screen.handle(request) }

pub fn new() -> queue.Queue<Text> { queue.Queue<Text>.new(max_waiting) }

// Never waits. If nobody is reading, the message is dropped.
pub fn say(message: Str) {
  stamp = time.time_of_day(Moment.from_seconds(Clock.now().seconds()))
  _ = queue.try_put(waiting, "{stamp}Z {message}\n")
}

pub fn ring_bell() { _ = queue.try_put(waiting, "\u{7}") }

pub fn print_until_canceled() {
  terminal = job.display()
  while queue.pop(waiting) is :ok(text) {
    if terminal is some(display) { job.wait_to_print(display) }
    io.write_stdout(text) catch _ {}  // There's nowhere to report this, and the watch goes on.
  }
}
