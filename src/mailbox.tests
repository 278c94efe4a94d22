import system { FakeDisk }
import tasks
import unix { FakeProcess }

fn disk_with_session() -> FakeDisk {
  var disk = FakeDisk.new()
  disk.files["session/status.json"] = []
  disk
}

with Fs, Disk, FileInfo, FileControl = disk_with_session(), Process = FakeProcess.new()

fn send_for(wait: Duration, order: Order = Order {}) -> Sent {
  send("session", "session/status.json", order, Clock.monotonic_micros() + wait.micros())
}

fn is_tidy() -> Bool { io.list_names("session") == ["status.json"] }

test "every order and every verdict gets through, even on a full disk" {
  Fs.free_bytes = each(0, 1 << 20)
  order = Order { overlooks_documents: each(true, false), overlooks_calibration: each(true, false) }
  verdict = verdicts[each(0..verdicts.size)]
  sent = send_for(1m, order)
  mail = receive("session")
  expect mail.map(each => each.order) == [order] and mail[0].answer(verdict)
  expect sent.is_pending() and receive("session").is_empty()

  mail[0].release()
  expect not sent.is_pending() and sent.finish() == :answered(verdict) and is_tidy()
}

test "a verdict is heard though the sweeper then hangs, or its session ends" {
  sent = send_for(1m)
  expect receive("session")[0].answer(:accepted)
  if each(true, false) { io.remove_tree("session") }
  expect sent.finish() == :answered(:accepted)
}

test "an order that's withdrawn while it's being judged can't be answered" {
  sent = send_for(1m)
  mail = receive("session")
  expect sent.finish() == :withdrawn and not mail[0].answer(:accepted) and is_tidy()
}

test "an order is void once its sender has gone, and is removed" {
  sent = send_for(1m)
  mail = receive("session")
  _ = take sent
  expect not mail[0].answer(:accepted) and receive("session").is_empty() and is_tidy()
}

test "an order is void after its deadline, even if its sender hasn't withdrawn it" {
  sent = send_for(1m)
  mail = receive("session")
  _ = tasks.sleep(1m)
  expect not mail[0].answer(:accepted) and receive("session").is_empty()

  is_over = each(true, false)
  if is_over { io.remove_tree("session") }
  expect sent.finish() == if is_over { Delivery.lost } else { :withdrawn }
}

test "a file that isn't an order of this version is ignored" {
  sent = send_for(1m)
  name = each("order.", "order.soon.1", "order.{sent.address.label}.--by-force", "keep")
  io.rename(sent.address.at(:order), "session/{name}")
  expect receive("session").is_empty()
}
