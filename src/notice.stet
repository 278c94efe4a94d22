// Shows a warning by running another program, and listens for the visitor's response.
import children
import exec
import tasks

// `program` is what staff chose in place of notify-send.
pub type Notice { program: Text?, running: children.Children<Int> = children.Children.new(0) }

// What the warning's program did while it was listened to.
pub data Response { is_kept: Bool = false, has_failed: Bool = false }

// There's one warning at a time.
const key = 0

// A script may leave its dialog in the background, and a tree is killed when its first process
// exits. So that process stays until the warning is withdrawn, unless the script fails.
const run_and_stay = `(exec "$@") && exec sleep infinity`

pub fn Notice.new(program: Text?) -> Notice { Notice { program } }

pub fn Notice.show(edit self, message: Str) {
  claim exec.start.calls.size == 1

  command = if @program is some(program) {
    exec.any_program("sh", ["-c", run_and_stay, "sh", program, message])
  } else {
    exec.any_program("notify-send", [
      "--urgency=critical",
      "--action=keep=Keep",
      "--",
      "Still there?",
      message,
    ])
  }

  // As a tree, it takes its own orphans with it, so that they don't join the application's family.
  options = exec.Start { output: :pipe, error: :inherit, group: :tree(0s) }

  // notify-send takes its notification down at SIGINT.
  stop = exec.StopOptions { signal: :int, grace: 1s }
  if not @running.add(key, exec.start(command, options), stop: stop) {
    panic("a warning is withdrawn before the next is shown")
  }
}

// Waits for all of `period`, unless the task is canceled. The program keeps the session by printing
// anything, as notify-send does when its button is pressed.
pub fn Notice.listen(edit self, period: Duration) -> Response {
  // It listens even if the period is over before it has begun.
  claim children.Children<Int>.wait called

  claim result.is_kept
    == any children.Children<Int>.next(_) returned some(event) { event is :output(_, _) }
  claim result.has_failed == any children.Children<Int>.next(_) returned some(:exited(_, ending)) {
    ending.status is not :exited(0)
  }

  deadline = Clock.monotonic() + period
  var response = Response {}
  loop {
    tasks.limit_waits(max(deadline - Clock.monotonic(), 0s), () => @running.wait())
    while @running.next() is some(event) {
      if event is :output(_, _) { response.is_kept = true }
      if event is :exited(_, result) and result.status is not :exited(0) {
        response.has_failed = true
      }
    }

    if Clock.monotonic() >= deadline or tasks.is_canceled() { return response }
  }
}

// This drops the program's last events too, so being stopped isn't heard as a failure.
pub fn Notice.withdraw(edit self) { @running.stop_all() }
