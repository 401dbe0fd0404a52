fn at(time: Int) -> Sample { Sample { time, value: i32(time * 7) } }

fn recording_of(times: [Int]) -> Recording {
  var recording = Recording()
  for time in times { recording.add(at(time)) }
  recording
}

test "a cut includes its start and leaves out its end" {
  var recording = recording_of([10, 20, 30, 50, 60])
  expect recording.cut(20, 60) == [at(20), at(30), at(50)]
  expect recording.held == Deque.of([at(60)])
}

test "cuts that overlap don't repeat a sample" {
  var recording = recording_of([10, 20, 30, 40])
  expect recording.cut(0, 25) == [at(10), at(20)]
  expect recording.cut(0, 35) == [at(30)]
  expect recording.cut(0, 35) == []
}

test "forgetting most of a backlog keeps the rest" {
  var recording = recording_of(List.filled_by(1000, i => i))
  recording.forget_before(998)
  expect recording.cut(0, 1000) == [at(998), at(999)]
}
