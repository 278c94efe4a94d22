const limits = Limits { idle: 3m, grace: 2m }

// What a look finds. Each has a letter, so that a test can spell out a session's minutes.
table Look       | letter: Char | facts: Facts {
  resting        | '.'          | Facts { activity: :resting }
  active         | 'A'          | Facts { activity: :active(:cpu) }
  kept           | 'K'          | Facts { activity: :resting, is_kept: true }
  document       | 'D'          | Facts { activity: :resting, holds_document: true }
  unreadable     | 'U'          | Facts { activity: :unreadable }
  uncalibrated   | 'N'          | Facts { activity: :uncalibrated }
  warning_failed | 'W'          | Facts { activity: :resting, has_warning_failed: true }
  unsaved        | 'R'          | Facts { activity: :resting, has_unsaved_records: true }
}

// Returns the state after each minute: `-` for watching, `w` for warned, `c` for closing, `!` for
// the request, `a` for having been asked and `s` for left for staff.
fn states(minutes: Str) -> Text {
  var now = Clock.monotonic(), watch = Watch(limits, now), letters = ""
  for letter in minutes.chars {
    look = Look.all.first_where(each => each.letter == letter) else panic("no such letter")
    now += 1m
    is_asked = watch.advance(now, look.facts)
    letters.add(match watch.state {
      :watching => "-"
      :warned => "w"
      :closing => "c"
      :asked => if is_asked { "!" } else { "a" }
      :left_for_staff(_) => "s"
    })
  }

  letters
}

test "an idle session is warned, asked once, and left for staff if it stays" {
  expect states("..........") == "--wwc!asss"
  expect states("......AK.........") == "--wwc!assssssssss"
}

test "activity or keeping cancels a warning, up to the last look" {
  expect states("...A......") == "--w---wwc!"
  expect states(".....A......") == "--wwc---wwc!"
  expect states(".....K......") == "--wwc---wwc!"
}

test "a document holds an idle session, which gets a whole new warning once it's closed" {
  expect states("DDDDDDDD") == "--ssssss"
  expect states(".....D....") == "--wwcswwc!"
}

test "time that can't be judged isn't idle time" {
  expect states("NNNNNNNN") == "ssssssss"
  expect states("....U......") == "--wws--wwc!"
}

test "a warning that failed isn't repeated until the session has been used" {
  expect states("...W....A......") == "--wsssss---wwc!"
}

test "nothing is closed while its records can't be saved" {
  expect states(".....RR....") == "--wwcsswwc!"
}

test "a long gap between looks doesn't use up the warning" {
  began = Clock.monotonic()
  var watch = Watch(limits, began)
  expect not watch.advance(began + 9000h, Look.resting.facts)
  expect not watch.advance(began + 9000h, Look.resting.facts) and watch.state is :warned
}

// Each look is followed by up to seven quiet minutes, so that many histories reach a request.
test "in any history, a request follows six untouched minutes, of which four are clear" (
  steps: List<(Look, u8)>,
) {
  minutes = steps.map(((look, quiet)) => "{look.letter}{".".repeat(quiet % 8)}").join("")
  letters = states(minutes)
  expect letters.count("!") <= 1
  at = letters.find('!') else return
  expect letters[..at].ends_with("wwc") and minutes[at - 3..at + 1] == "...."
  expect minutes[at - 5..at + 1].chars.all(letter => letter is not 'A' | 'K' | 'U' | 'N')
}
