import ./proc { Pid }

fn started_at(start_time: Count, pid: Pid) -> Snapshot { Snapshot { id: Id { pid, start_time } } }

test "helpers that started in the same tick are in the order of their IDs" {
  family = [started_at(7, 12), started_at(7, 11), started_at(6, 900)]
  expect helpers_of(family, includes_exited: false).map(id => id.pid) == [900, 11, 12]
}
