// Calibrates an application with the real main, and then watches a session of it, with a sample
// each second.
import random
import server/scenarios { HostProcess, main_host, read_file, run_command, start_command, wait }
import ./fake_proc { FakeEntry }
import ./room { Launched, asked_pids, closed_story, in_room, launch, show, story }

with scenarios

// How often each process wakes in one second, or none if it isn't running. The launched one is
// first, and its children follow in the order that they started.
type Wakeups = List<Int?>

// The order of the IDs says nothing about age.
fn child_pid(index: Int) -> Int { 900 - index }

fn play(application: Launched, seconds: Int, wakeups_in: fn(Int) -> Wakeups) {
  // The counters change halfway between samples.
  wait(400ms)
  var totals = Map<Int, Int>()
  for second in 0..seconds {
    var children = List<Int>()
    for index, amount in reverse wakeups_in(second) {
      pid = if index == 0 { application.pid } else { child_pid(index) }
      if amount is some(count) {
        totals.get_or_insert(index, 0) += count
        entry = FakeEntry { pid, start_time: 500 + index, wakeups: totals.get(index) else 0 }
        show(
          if index == 0 {
            FakeEntry { ..entry, children }
          } else {
            FakeEntry { ..entry, parent: application.pid }
          }
        )
        children.push(pid)
      } else {
        main_host().edit_disk(disk => fake_proc.remove(edit disk, pid))
      }
    }

    wait(1s)
  }
}

// Returns what the command printed.
fn calibrate(wakeups_in: fn(Int) -> Wakeups, seconds: Int = 60) -> Text {
  application = launch("calibrate --settle 3s --for {seconds}s --every 1s app writer")
  play(application, 3 + seconds, wakeups_in)
  expect application.sweeper.wait_for_exit(1s) == 0
  main_host().edit_disk(disk => disk.files.retain((path, _) => not path.starts_with("/proc/")))
  application.sweeper.stdout()
}

fn visit(seconds: Int, wakeups_in: fn(Int) -> Wakeups) -> Launched {
  application = launch("run --idle 20s --grace 20s app writer")
  play(application, seconds, wakeups_in)
  application
}

fn resting_pair(_second: Int) -> Wakeups { [0, 50] }

test "a quiet process's work is noticed once its ticking helper has exited or gone silent" {
  in_room(() => {
    _ = calibrate(resting_pair)
    helper: Int? = each(none, some(0))
    _ = visit(70, second => [
      if second < 10 { 0 } else { 10 },
      if second < 5 { 50 } else { helper },
    ])
    expect story() == "started"
  })
}

test "a pair that rests as it did in calibration is warned, and both are asked to exit" {
  in_room(() => {
    _ = calibrate(resting_pair)
    pair = visit(45, resting_pair)
    expect story() == closed_story and asked_pids().last_items(2) == [pair.pid, child_pid(1)]
  })
}

// A process that runs from one second up to another.
fn between(second: Int, start: Int, end: Int, wakeups: Int) -> Int? {
  if start <= second < end { wakeups } else { none }
}

test "a process that's only there at the start doesn't take a helper's place, even if it's slow" {
  in_room(() => {
    _ = calibrate(second => [0, between(second, 0, 2, 300), 50])
    end = each(0..=3)
    _ = visit(50, second => [0, between(second, 0, end, 300), 50])
    expect story() == closed_story
  })
}

test "a helper that starts late has a level of its own, even if it's a little later still" {
  in_room(() => {
    _ = calibrate(second => [0, between(second, 8, 99, 50)])
    start = each(0, 8, 11)
    _ = visit(60, second => [0, between(second, start, 99, 50)])
    expect story() == closed_story
  })
}

test "a helper that's missing from the start doesn't leave its level to another" {
  in_room(() => {
    _ = calibrate(_ => [0, 50, 0])
    _ = visit(70, second => [0, none, 10, between(second, 5, 99, 0)])
    expect story() == "started"
  })
}

test "the launched process has its level even if a helper is missing" {
  in_room(() => {
    _ = calibrate(_ => [60, 0])
    _ = visit(45, _ => [60, none])
    expect story() == closed_story
  })
}

// The launched process has one child at a time. Each wakes 20 times as it starts, and then waits.
fn children_for(life: Int, second: Int) -> Wakeups {
  child = 1 + second / life
  wakeups = if second % life == 0 { 20 } else { 0 }
  List.filled_by(child + 1, index => if index == 0 {
    2
  } else if index == child {
    wakeups
  } else {
    none
  })
}

test "an application whose children come and go is closed" {
  in_room(() => {
    life = each(1, 5, 20)
    _ = calibrate(second => children_for(life, second))
    _ = visit(45, second => children_for(life, second))
    expect story() == closed_story
  })
}

test "a process that stays can't use the level of those that came and went" {
  in_room(() => {
    _ = calibrate(second => children_for(1, second))
    _ = visit(70, _ => [2, 1])
    expect story() == "started"
  })
}

test "the reasons compare the busiest process with its own level" {
  in_room(() => {
    _ = calibrate(_ => [20, 50])
    _ = visit(25, _ => [20, 0])
    expect read_file("data/records.log") is some(log) and log.contains(" 20/25 wakeups")
  })
}

type Fate = ticks_on | goes_silent | exits
type Turn = Int where 1 <= it <= 15

// One of an application's processes: its wakeups at rest, and what it does from some second on.
data Part { rest: u8, fate: Fate, turn: Turn }
type Cast = List<Part> where 1 <= it.size <= 4

fn at_rest(cast: Cast) -> Wakeups { cast.map(part => some(Int(part.rest))) }

// The fakes can't end the launched process from here, so it only goes silent.
fn left_alone(cast: Cast, second: Int) -> Wakeups {
  List.filled_by(cast.size, index => {
    part = cast[index]
    if second < part.turn or part.fate is :ticks_on { return some(Int(part.rest)) }
    if part.fate is :exits and index > 0 { none } else { some(0) }
  })
}

// The worker is one of the cast, or a process that starts when its work does.
test "no session is warned while a process does more than it did at rest, whatever the others do" (
  cast: Cast,
  choice: u8,
  start: Turn,
) {
  in_room(() => {
    _ = calibrate(_ => at_rest(cast), 24)
    worker = Int(choice) % (cast.size + 1)
    rest = cast.get(worker).map(part => Int(part.rest))
    _ = visit(45, second => {
      var wakeups = left_alone(cast, second)
      wakeups.push(none)
      wakeups[worker] = if second < start { rest } else { some((rest else 0) * 5 / 4 + 2) }
      wakeups
    })

    expect story() == "started"
  })
}

test "a session is closed if no process does more than it did at rest, whichever of them stop" (
  cast: Cast,
) {
  in_room(() => {
    _ = calibrate(_ => at_rest(cast), 24)
    _ = visit(45, second => left_alone(cast, second))
    expect story() == closed_story
  })
}

// A window that wakes 60 times a second, with a tick that now and then falls in the next sample.
fn window(second: Int, keys: Int = 0) -> Wakeups {
  slip = match second % 7 {
    3 => 1
    4 => -1
    else => 0
  }

  [60 + slip + keys]
}

test "a steady window isn't warned during typing, and is closed once that has stopped" {
  in_room(() => {
    _ = calibrate(second => window(second))
    keys = each(10, 3)
    _ = visit(110, second => {
      if second <= 60 { expect story() == "started" }
      window(second, if second < 60 { keys } else { 0 })
    })

    expect story() == closed_story
  })
}

test "light typing cancels a steady window's warning" {
  in_room(() => {
    _ = calibrate(second => window(second))
    _ = visit(83, second => window(second, if second < 23 { 0 } else { 3 }))
    expect story() == "started, warned, in use again"
  })
}

test "an untouched window is warned after its idle time, and asked once after its grace" {
  in_room(() => {
    _ = calibrate(second => window(second))
    application = visit(45, second => {
      if second == 19 { expect story() == "started" }
      if second is 21 | 39 { expect story() == "started, warned" }
      window(second)
    })

    expect story() == closed_story and asked_pids().count(pid => pid == application.pid) == 1
  })
}

test "no session is warned while a steady process wakes a fortieth more than at rest" (
  rest: u16,
  is_helper: Bool,
) {
  in_room(() => {
    _ = calibrate(_ => [Int(rest), Int(rest)], 24)
    busy = Int(rest) + max(Int(rest).ceil_div(40), 1)
    _ = visit(45, _ => if is_helper { [Int(rest), busy] } else { [busy, Int(rest)] })
    expect story() == "started"
  })
}

// The wakeups in each second of a cycle, which a process repeats at rest.
type Rhythm = List<u8> where 1 <= it.size <= 12

fn in_rhythm(rhythm: Rhythm, second: Int) -> Wakeups { [Int(rhythm[second % rhythm.size])] }

fn printed_level(printed: Str, span: Str) -> Int {
  after = printed.cut_text("wakeups in {span}: [").1 else panic("it isn't printed")
  after.cut(']').0.to_int() else panic("there's one process")
}

test "more than a level that calibrate printed is activity" (rhythm: Rhythm, is_brief: Bool) {
  in_room(() => {
    printed = calibrate(second => in_rhythm(rhythm, second), 48)
    burst = printed_level(printed, "1s") + 1
    total = printed_level(printed, "12s") + 1
    _ = visit(45, second => {
      if is_brief {
        return [if second % 15 == 0 { burst } else { 0 }]
      }

      [total * (second + 1) / 12 - total * second / 12]
    })

    expect story() == "started"
  })
}

test "an untouched application is closed, whatever its rhythm" (rhythm: Rhythm, phase: u8) {
  in_room(() => {
    _ = calibrate(second => in_rhythm(rhythm, second), 48)
    _ = visit(45, second => in_rhythm(rhythm, second + phase))
    expect story() == closed_story
  })
}

// Its rate is drawn afresh every `period` seconds, from 60 give or take `reach`.
fn wandering(seed: Int, second: Int, period: Int, reach: Int) -> Wakeups {
  var rng = random.new(seed * 1000 + second / period)
  [60 - reach + rng.below(2 * reach + 1)]
}

// It may at times do more than calibration ever saw, which starts its idle time again.
test "an untouched application is closed in the end if it ticks at random" {
  in_room(() => {
    period = each(1, 5)
    reach = each(2, 10, 30)
    seed = each(0..4)
    _ = calibrate(second => wandering(seed, second, period, reach))
    _ = visit(240, second => wandering(seed + 10, second, period, reach))
    expect story().ends_with("warned, closing, asked to exit, exited")
  })
}

fn status() -> Text { run_command("--data data status").stdout }

const unleveled = "; last active only in a process with no level\n"

// The pair's helper is replaced after 5 seconds by one that ticks until `end`.
fn replaced_pair(second: Int, launched: Int, end: Int = 999) -> Wakeups {
  [launched, between(second, 0, 5, 50), between(second, 5, end, 50)]
}

test "status says when the latest activity was all in a process with no level" {
  in_room(() => {
    _ = calibrate(resting_pair)
    _ = visit(30, second => {
      if second is 4 | 11 | 27 { expect not status().ends_with(unleveled) }
      if second is 10 | 12 {
        expect status().ends_with("watching; idle for 0 seconds{unleveled}")
      }

      if second == 25 {
        expect status().ends_with("watching; idle for 10 seconds{unleveled}")
      }

      replaced_pair(second, if second is 10 | 26 { 100 } else { 0 }, end: 15)
    })
  })
}

test "a helper's start isn't held against it once it has its level" {
  in_room(() => {
    _ = calibrate(second => [0, between(second, 8, 99, 50)])
    _ = visit(20, second => [0, between(second, 8, 99, if second == 8 { 900 } else { 50 })])
    expect status().ends_with("watching; idle for 10 seconds{unleveled}")
  })
}

// Gives an order in the session's 20th second, with its helper replaced. Returns what was printed.
fn order_replaced_pair(options: Str, launched_in: fn(Int) -> Int) -> Text {
  _ = calibrate(_ => [60, 50])
  application = launch("run --idle 10m --grace 20s app writer")
  var closers = List<HostProcess>()
  play(application, 45, second => {
    if second == 19 {
      closers.push(start_command("--data data close {options} {application.number()}"))
    }

    if second == 32 {
      expect story().contains("order canceled") == (launched_in(second) > 60)
    }

    replaced_pair(second, launched_in(second))
  })

  closers[0].stdout()
}

test "a helper that ticks with no level refuses an order, unless that overlooks it" {
  in_room(() => {
    if each(true, false) {
      expect order_replaced_pair("", _ => 60).ends_with("it's in use\n") and story() == "started"
    } else {
      expect order_replaced_pair("--uncalibrated", _ => 60).ends_with("is being warned\n")
      expect story() == closed_story
    }
  })
}

// The launched process's levels are 75 for one sample and 735 for twelve.
test "light work cancels an order within twelve samples, beside a helper that it overlooks" {
  in_room(() => {
    amount = each(62, 75)
    printed = order_replaced_pair("--uncalibrated", second => if second < 20 { 60 } else { amount })
    expect printed.ends_with("is being warned\n")
    expect story() == "started, warned, order canceled, in use again"
  })
}
