// Writes the files that Linux would show in /proc for a process.
import system { FakeDisk }

// A regular file that a process has open. The flags are in octal, as /proc gives them.
pub data OpenFile { flags: Text, contents: List<u8> = "letter-to-doctor".bytes, locks: Text = "" }

pub const read_only = OpenFile { flags: "0100000" }
pub const write_only = OpenFile { flags: "0100001" }
pub const read_write = OpenFile { flags: "02100002" }

pub fn document_if(is_held: Bool) -> List<OpenFile> {
  if is_held { [write_only] } else { [] }
}

pub const sweeper_mark = OpenFile {
  flags: "02104000",
  locks: "lock:\t1: OFDLCK ADVISORY  READ -1 00:18:10083 91772267360357 91772267360357\n",
}

pub data FakeEntry {
  pid: Int,
  parent: Int? = none,  // Otherwise it's the ID before, which a launched process's sweeper has.
  // A process may name itself after its document, with parentheses and spaces.
  name: Text = "letter-to-doctor) Z 1 (",
  start_time: Int = 500,
  ticks: Int = 0,
  bytes_read: Int = 0,
  wakeups: Int = 0,
  is_exiting: Bool = false,
  thread_count: Int = 1,
  children: List<Int> = [],
  files: List<OpenFile> = [],
}

pub fn FakeEntry.write(self, edit disk: FakeDisk) {
  remove(edit disk, @pid)
  for path, contents in @proc_files() { disk.files[path] = contents }
}

pub fn FakeEntry.proc_files(self) -> Map<Text, List<u8>> {
  var files = Map<Text, List<u8>>()
  top = "/proc/{@pid}"
  flags = if @is_exiting { 4227148 } else { 4194304 }
  times = "{@ticks} 0 0 0 20 0 {@thread_count} 0 {@start_time}"
  parent = @parent else @pid - 1
  files["{top}/stat"] = "{@pid} ({@name}) S {parent} 1 1 0 -1 {flags} 9 9 9 9 {times} 9 9\n".bytes
  files["{top}/io"] = "rchar: {@bytes_read}\nwchar: 0\nsyscr: 12\n".bytes
  for file in ["cmdline", "comm", "environ", "maps"] { files["{top}/{file}"] = @name.bytes }

  // Here, unlike in stat, the kernel escapes a line break.
  name = @name.replace("\n", `\n`)
  files["{top}/task/{@pid}/status"] =
    "Name:\t{name}\nvoluntary_ctxt_switches:\t{@wakeups}\nnonvoluntary_ctxt_switches:\t7\n".bytes
  files["{top}/task/{@pid}/children"] = @children.map(child => "{child} ").join("").bytes

  for descriptor, file in [read_only] + @files {
    files["{top}/fd/{descriptor}"] = file.contents
    files["{top}/fdinfo/{descriptor}"] =
      "pos:\t0\nflags:\t{file.flags}\nmnt_id:\t3\n{file.locks}".bytes
  }

  files
}

// Linux shows a thread in its process's task folder, and under the thread's own ID too.
pub fn FakeEntry.thread_files(self, process: Int) -> Map<Text, List<u8>> {
  var files = @proc_files()
  for path, contents in @proc_files() {
    if path.cut_last('/').1 is some(name) and name is "stat" | "status" | "children" {
      files["/proc/{process}/task/{@pid}/{name}"] = contents
    }
  }

  files
}

pub fn remove(edit disk: FakeDisk, pid: Int) {
  disk.files.retain((path, _) => not path.starts_with("/proc/{pid}/"))
}
