// Calibrates an application that regularly runs a job, and then watches a session of it, with five
// seconds between samples. slow/jobs.py runs real jobs, at a tenth of these times.
import server/scenarios { main_host, wait, write_file }
import ./fake_proc { FakeEntry, write_only }
import ./room { Launched, closed_story, in_room, launch, story, write_profile }

with scenarios

const sample_ms = 5000

// What runs a job. Linux removes an `ignored` child as it exits, and a `forgotten` one stays.
type Runner = thread | awaited | ignored | forgotten

data Jobs {
  runner: Runner,
  first_ms: Int,
  period_ms: Int,
  length_ms: Int = 1,
  wakeups: Int = 1,
  bytes: Int = 4000,
  ticks: Int = 0,
  is_root: Bool = true,    // Only root can read the bytes of a process that has exited.
  helper_ms: Int? = none,  // when a ticking helper starts
}

// `processes` begins with the launched one, and `threads` has its other threads.
data Scene { processes: List<FakeEntry>, threads: List<FakeEntry> = [] }

fn Scene.add_child(edit self, child: FakeEntry) {
  @processes[0].children.push(child.pid)
  @processes.push(FakeEntry { ..child, parent: @processes[0].pid })
}

fn Jobs.scene_at(self, ms: Int, pid: Int) -> Scene {
  var scene = Scene { processes: [FakeEntry { pid }] }
  for number in 0..(ms - @first_ms).floor_div(@period_ms) + 1 {
    start_time = @first_ms + number * @period_ms
    is_over = ms >= start_time + @length_ms
    job = FakeEntry { pid: 1000 + number, start_time, wakeups: @wakeups, is_exiting: is_over }
    scene.processes[0].wakeups += 1
    if is_over and @runner is :thread | :awaited {
      scene.processes[0].bytes_read += @bytes
      scene.processes[0].ticks += @ticks
    } else if @runner is :thread {
      scene.threads.push(job)
    } else if not is_over or @runner is :forgotten {
      scene.add_child(FakeEntry { ..job, bytes_read: @bytes, ticks: @ticks })
    }
  }

  if @helper_ms is some(start_time) and start_time <= ms {
    scene.add_child(FakeEntry { pid: 900, start_time, wakeups: (ms - start_time) / 20 })
  }

  scene
}

fn Scene.show(self, is_root: Bool) {
  main_host().edit_disk(disk => {
    disk.files.retain((path, _) => not path.starts_with("/proc/"))
    disk.folders.retain((path, _) => not path.starts_with("/proc/"))
    for process in @processes {
      for path, contents in process.proc_files() {
        if is_root or not process.is_exiting or not path.ends_with("/io") {
          disk.files[path] = contents
        }
      }
    }

    for thread in @threads {
      for path, contents in thread.thread_files(@processes[0].pid) { disk.files[path] = contents }
    }
  })
}

// Plays the samples after one time in the application's life, up to another.
fn Jobs.play(self, application: Launched, from: Duration, to: Duration) {
  for sample in from.ms() / sample_ms + 1..=to.ms() / sample_ms {
    @scene_at(sample * sample_ms, application.pid).show(@is_root)
    wait(1ms * sample_ms)
  }
}

fn Jobs.calibrate(self, length: Duration) {
  application = launch("calibrate --for {length} app writer")
  @play(application, 0s, 30s + length)
  expect application.sweeper.wait_for_exit(1s) == 0
}

fn Jobs.expect_closed(self, idle: Duration, grace: Duration, warned_by: Duration) {
  application = launch("run --idle {idle} --grace {grace} app writer")
  @play(application, 0s, warned_by)
  expect story() == "started, warned"
  @play(application, warned_by, warned_by + grace + 10s)
  expect story() == closed_story
}

test "an application that never waits for its children is closed on time" {
  in_room(() => {
    jobs = Jobs { runner: :forgotten, first_ms: 60_200, period_ms: 60_000 }
    jobs.calibrate(6m)
    jobs.expect_closed(idle: 6m, grace: 1m, warned_by: 370s)
  })
}

type Samples = Int where 1 <= it <= 6
type FewMs = Int where 1 <= it <= 25_000

test "whether it waits for them makes no difference, whatever they do" (
  period: Samples,
  length_ms: FewMs,
  bytes: u32,
  ticks: u8,
  is_root: Bool,
) {
  in_room(() => {
    runner: Runner = each(:awaited, :forgotten)
    period_ms = period * sample_ms
    jobs = Jobs { runner, first_ms: 20, period_ms, length_ms, bytes, ticks, is_root }

    // Each half has to see the most jobs that twelve samples can hold.
    jobs.calibrate(3m)
    jobs.expect_closed(idle: 2m, grace: 30s, warned_by: 130s)
  })
}

// The helper may start after more of them, or fewer, than it did in calibration.
test "exited children neither take a helper's place nor delay it" (first: FewMs, second: FewMs) {
  in_room(() => {
    jobs = Jobs { runner: each(:awaited, :forgotten), first_ms: 20, period_ms: sample_ms }
    Jobs { ..jobs, helper_ms: first }.calibrate(2m)
    Jobs { ..jobs, helper_ms: second }.expect_closed(idle: 1m, grace: 1m, warned_by: 90s)
  })
}

test "a profile that gave an exited child a place still gives the helper after it its level" {
  in_room(() => {
    levels = `[["wakeups",{"helpers":[0,313]}],["sustained_wakeups",{"helpers":[0,3060]}]]`
    write_profile("app", 5s, `{"count":2,"first_look":1,"last_look":7}`, levels)
    once = Jobs { runner: :forgotten, first_ms: 20, period_ms: 1h.ms(), helper_ms: 30 }
    once.expect_closed(idle: 1m, grace: 1m, warned_by: 70s)
  })
}

// A look only finds this job running every 25 minutes, so just one half of a calibration sees it.
fn drifting(runner: Runner) -> Jobs {
  jobs = Jobs { runner, first_ms: 30_300, period_ms: 30_100, length_ms: 210 }
  if runner is :thread { Jobs { ..jobs, length_ms: 330, wakeups: 30, bytes: 0 } } else { jobs }
}

test "an application that regularly runs a brief child or thread is closed on time" {
  in_room(() => {
    jobs = drifting(each(:awaited, :thread))
    jobs.calibrate(30m)
    jobs.expect_closed(idle: 30m, grace: 5m, warned_by: 1810s)
  })
}

type BriefMs = Int where 1 <= it < sample_ms

// Has each job running at a look, or else over just before one.
fn Jobs.found_running(self, is_found: Bool) -> Jobs {
  Jobs { ..self, first_ms: if is_found { sample_ms } else { sample_ms - @length_ms } }
}

test "brief jobs are rest, whether or not calibration or the session finds them running" (
  runner: Runner,
  period: Samples,
  length_ms: BriefMs,
  wakeups: u16,
  bytes: u16,
  is_heavy: Bool,
  is_root: Bool,
) {
  in_room(() => {
    period_ms = period * sample_ms
    var jobs = Jobs { runner, first_ms: 0, period_ms, length_ms, wakeups, bytes, is_root }

    // Calibration can see nothing of the others' work, so only a light job can be told from use.
    if is_heavy and runner is :thread | :awaited {
      jobs = Jobs { ..jobs, bytes: 5_000_000, ticks: 30 }
    }

    jobs.found_running(each(true, false)).calibrate(3m)
    jobs.found_running(each(true, false)).expect_closed(idle: 1m, grace: 30s, warned_by: 70s)
  })
}

// What a visitor sets off. The launched process shows no sign of starting it.
type Use = waking_child | waking_thread | awaited_writer | running_writer | exited_writer | author

fn Scene.add_use(edit self, use: Use, samples: Int) {
  new = FakeEntry { pid: 800, start_time: 9_000_000 }
  match use {
    :waking_child => @add_child(FakeEntry { ..new, wakeups: 10 * samples })
    :waking_thread => @threads.push(FakeEntry { ..new, wakeups: 10 * samples })
    :awaited_writer => @processes[0].bytes_read += 5_000_000
    :running_writer => @add_child(FakeEntry { ..new, bytes_read: 5_000_000 })
    :exited_writer => @add_child(FakeEntry { ..new, bytes_read: 5_000_000, is_exiting: true })
    :author => @add_child(FakeEntry { ..new, files: [write_only] })
  }
}

// Without the use, the request would come at the 19th sample.
test "use among brief jobs cancels a warning at once, or at its second sample if it only wakes" {
  in_room(() => {
    jobs = drifting(each(Runner.all))
    use = each(Use.all)
    samples = if use is :waking_child | :waking_thread { 2 } else { 1 }
    jobs.calibrate(3m)
    application = launch("run --idle 58s --grace 28s app writer")
    jobs.play(application, 0s, 5s * (19 - samples))
    for age in 1..=samples {
      var scene = jobs.scene_at((19 - samples + age) * sample_ms, application.pid)
      scene.add_use(use, age)
      scene.show(is_root: true)
      wait(5s)
    }

    outcome = if use is :author { "left for staff" } else { "in use again" }
    expect story() == "started, warned, closing, {outcome}"
  })
}
