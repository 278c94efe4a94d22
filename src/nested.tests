// Runs one session inside another, each with the real main.
import server/scenarios { main_host, run_command, wait }
import ./fake_proc { FakeEntry, document_if, sweeper_mark }
import ./order { Order }
import ./room { Launched, asked_pids, deny, in_room, launch_writer, show }

with scenarios

type Editor = rests | works | writes | hides | is_kept

// How the file manager started the editor's sweeper.
data Opening { through_shell: Bool, with_log: Bool }

const shell = 70
const helper = 71

// Both applications stay after a request, so that a second one would show.
fn launch_with(idle: Duration) -> Launched {
  launch_writer("--idle {idle} --grace 20s", "stubborn")
}

fn show_both(files: Launched, inner: Launched, opening: Opening, editor: Editor, wakeups: Int) {
  sweeper = inner.number()
  parent = if opening.through_shell { shell } else { files.pid }
  show(FakeEntry {
    pid: files.pid,
    children: [if opening.through_shell { shell } else { sweeper }],
  })

  show(FakeEntry { pid: shell, parent: files.pid, children: [sweeper] })
  show(FakeEntry {
    pid: sweeper,
    parent,
    wakeups,
    children: [inner.pid],
    files: document_if(opening.with_log) + [sweeper_mark],
  })

  show(FakeEntry { pid: inner.pid, children: [helper] })
  show(FakeEntry {
    pid: helper,
    parent: inner.pid,
    wakeups: if editor is :works { wakeups } else { 0 },
    files: document_if(editor is :writes),
  })

  if editor is :hides { deny(["/proc/{helper}/io"]) }
}

test "each of two nested sessions ends as it would alone, and asks just its own processes" (
  opening: Opening,
  editor: Editor,
  order: Order?,
  is_files_due: Bool,
  is_editor_due: Bool,
) {
  in_room(() => {
    files = launch_with(if is_files_due { 20s } else { 1h })
    inner = launch_with(if is_editor_due { 20s } else { 1h })
    for sample in 1..=12 {
      show_both(files, inner, opening, editor, wakeups: sample * 1000)
      if sample == 3 and order is some(given) {
        _ = run_command("--data data close --all {given.options().join(" ")}")
      }

      if editor is :is_kept { expect inner.keep().exit_code == 0 } else { wait(5s) }
    }

    is_editor_closed = match editor {
      :rests => is_editor_due or order is not none
      :works => order?.overlooks_calibration == true  // Its helper has no level.
      :writes => order?.overlooks_documents == true
      :hides | :is_kept => false
    }

    var expected = List<Int>()
    if is_editor_closed { expected.extend([inner.pid, helper]) }
    if is_files_due or order is not none {
      expected.push(files.pid)
      if opening.through_shell { expected.push(shell) }
    }

    expect asked_pids().sorted() == expected.sorted()
  })
}
