const limits = Limits { idle: 3m, grace: 2m }

// What a look finds. Each has a letter, so that a test can spell out a session's minutes.
table Look       | letter: Char | facts: Facts {
  resting        | '.'          | Facts { activity: :resting }
  active         | 'A'          | Facts { activity: :active(:cpu), leveled_activity: :active(:cpu) }
  unleveled      | 'S'          | Facts { activity: :active(:cpu) }
  light          | 'L'          | Facts { activity: :resting, leveled_activity: :active(:sustained_io) }
  hidden         | 'H'          | Facts { activity: :uncalibrated, leveled_activity: :unreadable }
  kept           | 'K'          | Facts { activity: :resting, is_kept: true }
  unlisted       | 'M'          | Facts { activity: :resting, is_unlisted: true }
  document       | 'D'          | Facts { activity: :resting, holds_document: true }
  unreadable     | 'U'          | Facts { activity: :unreadable, leveled_activity: :unreadable }
  uncalibrated   | 'N'          | Facts { activity: :uncalibrated }
  warning_failed | 'W'          | Facts { activity: :resting, has_warning_failed: true }
  unsaved        | 'R'          | Facts { activity: :resting, has_unsaved_records: true }
}

// 0 is a plain order, 1 overlooks documents, 2 overlooks calibration, and 3 overlooks both.
fn order_numbered(number: Int) -> Order {
  Order { overlooks_documents: number % 2 == 1, overlooks_calibration: number >= 2 }
}

// Returns the state after each minute: `-` for watching, `w` for warned, `c` for closing, `!` for
// the request, `a` for having been asked and `s` for left for staff.
// An order comes in each minute that has a digit in `orders`, and its warning is in capitals.
// It's closing time in each minute that has a `T` in `closing`, and an early warning is `e`.
fn states(minutes: Str, orders: Str = "", closing: Str = "") -> Text {
  var now = Clock.monotonic(), watch = Watch(limits, now), letters = ""
  for at, letter in minutes.char_list() {
    look = Look.all.first_where(each => each.letter == letter) else panic("no such letter")
    now += 1m
    is_asked = watch.advance(now, Facts { ..look.facts, is_closing_time: closing.get(at) == 'T' })
    if orders.get(at)?.to_digit(4) is some(digit) {
      order = order_numbered(digit)
      if watch.verdict(order, look.facts) is :accepted { watch.obey(now, order) }
    }

    letters.add(match watch.state {
      :watching => "-"
      :warned | :closing if watch.is_early => "e"
      :warned => if watch.order is none { "w" } else { "W" }
      :closing => if watch.order is none { "c" } else { "C" }
      :asked => if is_asked { "!" } else { "a" }
      :left_for_staff(_) => "s"
    })
  }

  letters
}

test "an idle session is warned, asked once, and left for staff if it stays" {
  expect states("..........") == "--wwc!asss"
  expect states("......AK.........") == "--wwc!assssssssss"
}

test "activity or keeping cancels a warning, up to the last look" {
  expect states("...A......") == "--w---wwc!"
  expect states(".....A......") == "--wwc---wwc!"
  expect states(".....K......") == "--wwc---wwc!"
}

test "a document holds an idle session, which gets a whole new warning once it's closed" {
  expect states("DDDDDDDD") == "--ssssss"
  expect states(".....D....") == "--wwcswwc!"
}

test "time that can't be judged isn't idle time" {
  expect states("NNNNNNNN") == "ssssssss"
  expect states("....U......") == "--wws--wwc!"
}

test "nor is time in which the session can't be found" {
  expect states(".....MMMM......") == "--wwc------wwc!"
}

test "a warning that failed isn't repeated until the session has been used" {
  expect states("...W....A......") == "--wsssss---wwc!"
}

test "nothing is closed while its records can't be saved" {
  expect states(".....RR....") == "--wwcsswwc!"
}

test "a long gap between looks doesn't use up the warning" {
  began = Clock.monotonic()
  var watch = Watch(limits, began)
  expect not watch.advance(began + 9000h, Look.resting.facts)
  expect not watch.advance(began + 9000h, Look.resting.facts) and watch.state is :warned
}

// Each look is followed by up to seven quiet minutes, so that many histories reach a request.
test "in any history, a request follows six untouched minutes, of which four are clear" (
  steps: List<(Look, u8)>,
) {
  minutes = steps.map(((look, quiet)) => "{look.letter}{".".repeat(quiet % 8)}").join("")
  letters = states(minutes)
  expect letters.count("!") <= 1
  at = letters.find('!') else return

  // Only an order is held to the longer history that shows light work.
  expect letters[..at].ends_with("wwc") and minutes[at - 3..at + 1].replace("L", ".") == "...."
  expect minutes[at - 5..at + 1].chars.all(
    letter => letter is not 'A' | 'S' | 'K' | 'M' | 'U' | 'N' | 'H'
  )
}

test "an order brings a whole warning at once, even after one has failed, and then one request" {
  expect states(".......", orders: "0...0.0") == "WWC!ass"
  expect states("...W.....", orders: ".....0") == "--wssWWC!"
  expect states("...W...", orders: "...0") == "--wWWC!"
}

test "an order neither shortens nor widens a warning that stands" {
  expect states("......", orders: "..333") == "--wwc!"
  expect states("...D..", orders: "..3") == "--wsww"
  expect states(".D...", orders: "03") == "WWWC!"  // The second comes as the first is canceled.
  expect states("..D....", orders: "03") == "WWswwc!"
}

test "an order overlooks only what its options name" {
  number = each(0..4)
  overlooked = [".", ".D", ".SN", ".DSN"][number]
  letter = each(Look.all).letter
  is_closed = states("...{letter}", orders: "{number}").ends_with("!")
  expect is_closed == overlooked.contains("{letter}")
}

test "a canceled order is over, and the usual rules apply again" {
  expect states("DADDDDD", orders: "1") == "W---sss"
  expect states("NNHNNN", orders: "2") == "WWssss"
  expect states(".W.....", orders: "0") == "W-wwc!a"
  expect states("..W....", orders: "0") == "WWsssss"
  expect states("...L....", orders: "0") == "WWC-wwc!"
}

test "the idle time runs on through an order, and starts again at activity that it overlooks" {
  expect states(".D....", orders: "0") == "W-wwc!"
  expect states(".SD....", orders: "2") == "WW--wwc"
}

test "an order is refused for the first reason that fits" {
  watch = Watch(limits, Clock.monotonic())
  var facts = Facts {
    activity: :uncalibrated,
    leveled_activity: :unreadable,
    holds_document: true,
    is_kept: true,
    has_warning_failed: true,
    has_unsaved_records: true,
  }

  expect watch.verdict(order_numbered(each(0..4)), facts) == :refused(:kept)
  facts.is_kept = false
  expect watch.verdict(order_numbered(1), facts) == :refused(:uncalibrated)
  expect watch.verdict(order_numbered(2), facts) == :refused(:unreadable)
  facts.activity = :active(:cpu)
  expect watch.verdict(order_numbered(1), facts) == :refused(:in_use)
  facts.leveled_activity = :active(:cpu)
  expect watch.verdict(order_numbered(2), facts) == :refused(:in_use)
  facts.leveled_activity = :resting
  expect watch.verdict(order_numbered(2), facts) == :refused(:document_open)
  expect watch.verdict(order_numbered(3), facts) == :refused(:cannot_record)
  facts.has_unsaved_records = false
  expect watch.verdict(order_numbered(3), facts) == :accepted
}

test "at closing time one idle minute brings a warning, which is early unless all three have passed" {
  expect states("AA.....", closing: "TTTTTTT") == "--eee!a"
  expect states("......", closing: ".TTTTT") == "-eee!a"
  expect states("......", closing: "..TTTT") == "--wwc!"
}

test "an early warning outlasts closing time, but one that's canceled then doesn't come back" {
  expect states("....", closing: "T") == "eee!"
  expect states(".{each("A", "K")}......", closing: "T") == "e---wwc!"
  expect states(".D....", closing: "T") == "eswwc!"
}

test "whatever holds a session at other times does at closing time" {
  letter = each("D", "U", "N", "H", "W", "R")
  expect states(letter.repeat(4), closing: "TTTT") == "ssss"
  expect states("...{letter}", closing: "TTTT") == "eees"
}

test "a session that was held at closing time needs its whole idle time afterward" {
  expect states("{each("D.", "DD", "R.", "RR")}....", closing: "T") == "s-wwc!"
}

test "the end of closing time doesn't bring a failed warning back" {
  began = Clock.monotonic()
  var watch = Watch(limits, began)
  _ = watch.advance(began + 1m, Facts { activity: :resting, is_closing_time: true })
  _ = watch.advance(began + 65s, Look.warning_failed.facts)
  for later in [70s, 1h] {
    _ = watch.advance(began + later, Look.resting.facts)
    expect watch.state == :left_for_staff(:cannot_warn)
  }
}

test "an order's warning is never early, and an order leaves an early one as it is" {
  expect states("S....", orders: "2", closing: "TTTTT") == "WWC!a"
  expect states(".D....", orders: "3", closing: "TTTTTT") == "eswwc!"
  expect states("SK....", orders: "2", closing: "TTTTTT") == "W-eee!"
}
