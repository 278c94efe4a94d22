// A simulated computer in the library, for tests that run the real main. The tests write its /proc
// by hand, and the scripts in test/ use real processes.
import exec { Script }
import unix
import server/scenarios {
  CommandResult, HostProcess, main_host, read_file, run_command, start_command, wait, write_file,
}
import ./fake_proc { FakeEntry, OpenFile }
import ./main

with scenarios

// Its applications are `writer`, which exits when it's asked to, and `stubborn`, which doesn't.
pub fn in_room(settings: [Str] = [], scene: fn()) {
  scenarios.run(main.main, autostart: false, settings: settings, () => {
    Exec.register("writer", Script { steps: [:sleep(1000h)] })
    Exec.register("stubborn", Script { steps: [:sleep(1000h)], ignores_signals: true })
    Exec.register("notify-send", Script { steps: [:sleep(1000h)] })
    scene()
  })
}

// A running sweeper, and the process ID of the application that it launched.
pub data Launched { sweeper: HostProcess, pid: Int }

// The fakes give a sweeper the process ID before its application's.
pub fn Launched.number(self) -> Int { @pid - 1 }

// Its folder in the data folder.
pub fn Launched.folder(self) -> Text { "data/sessions/{@number()}" }

pub fn Launched.keep(self) -> CommandResult { run_command("--data data keep {@number()}") }

// Leaves the request that `keep` would, and doesn't wait for an answer.
pub fn Launched.request_keep(self) { write_file("{@folder()}/keep", "") }

// Runs `close` on its session, and returns the answer after checking the rest of the result.
pub fn Launched.close(self, options: Str = "") -> Text {
  result = run_command("--data data close {options} {@number()}")
  answer = result.stdout.trim_prefix("session {@number()} ").trim_suffix("\n")
  exit_code = if answer is "is being warned" | "is already warned" { 0 } else { 1 }
  expect result == CommandResult { exit_code, stdout: "session {@number()} {answer}\n" }
  answer
}

// Returns its line of `status`, from the state on.
pub fn Launched.status(self) -> Text {
  listed = run_command("--data data status").stdout
  rest = listed.cut_text(" {@number()} ").1 else panic("it isn't listed")
  rest.cut('\n').0
}

// Returns the message of each warning that has been shown.
pub fn warnings() -> List<Text> {
  Exec.calls.filter(call => call[0] == "notify-send").map(call => call[call.size - 1])
}

pub fn launch(arguments: Str) -> Launched {
  sweeper = start_command("--data data {arguments}")
  wait(100ms)

  // The fakes number their children in order, and the sweeper is one of them.
  pid = unix.first_child_pid + last_child_number()
  show(FakeEntry { pid })
  Launched { sweeper, pid }
}

// Runs a session under the writer's profile, with `run`'s options and the application's command.
pub fn launch_writer(options: Str = "", command: Str = "writer") -> Launched {
  write_writer_profile()
  launch("run {options} writer {command}")
}

fn last_child_number() -> Int {
  var number = 0
  for candidate in 0..100 {
    if Process.is_alive(unix.first_child_pid + candidate) { number = candidate }
  }

  number
}

pub fn show(entry: FakeEntry) { main_host().edit_disk(disk => entry.write(edit disk)) }

pub const second_thread = 72

// Gives the launched process a second thread, with these files in its table of descriptors.
pub fn show_second_thread(application: Launched, files: List<OpenFile> = []) {
  thread = FakeEntry { pid: second_thread, files }
  main_host().edit_disk(disk => {
    fake_proc.remove(edit disk, second_thread)
    for path, contents in thread.thread_files(application.pid) { disk.files[path] = contents }
  })
}

// From now on, just these paths are denied.
pub fn deny(paths: List<Text>) { main_host().edit_disk(disk => disk.denied = paths) }

// Returns the processes that have been sent SIGTERM, and checks that there was no other signal.
pub fn asked_pids() -> List<Int> {
  expect ProcessControl.signal_exact.calls.all(call => call.args.what is :term)
  ProcessControl.signal_exact.calls.map(call => call.args.pid)
}

// This spells out the JSON, so that the tests show that profiles which are saved today still load.
pub fn write_profile(name: Str, interval: Duration, arrival: Str, levels: Str) {
  pattern = `{"arrival":` + arrival + `,"levels":` + levels + "}"
  saved = `{"sample_ms":` + "{interval.ms()}" + `,"pattern":` + pattern + "}"
  write_file("data/profiles/{name}.json", saved)
}

// The writer's launched process may wake 13 times in a sample, and `sustained` times in twelve. Any
// other has to be silent.
pub fn write_writer_profile(interval: Duration = 5s, sustained: Int = 123) {
  levels = `[["wakeups",{"launched":13}],["sustained_wakeups",{"launched":` + "{sustained}}]]"
  write_profile("writer", interval, `{"count":0,"first_look":1,"last_look":1}`, levels)
}

// Returns each record's event, without its time, its session or anything after a semicolon.
pub fn events() -> List<Text> {
  log = read_file("data/records.log") else return []
  log.lines().map(line => line.cut(';').0.words().list()[3..].join(" "))
}

// Returns all the events on one line, without their reasons.
pub fn story() -> Text { events().map(event => event.cut(':').0).join(", ") }

pub const closed_story = "started, warned, closing, asked to exit, exited"
