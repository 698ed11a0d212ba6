fn silenced_for(danger: Danger) -> Alarm {
  var alarm = Alarm.new()
  alarm.raise(danger, 0s)
  alarm.silence(until: 5m)
  alarm
}

test "a silenced danger sounds again when its time is up, from the quietest" {
  var alarm = silenced_for(:outside)
  alarm.raise(:outside, 299s)
  expect alarm.since is none
  alarm.raise(:outside, 5m)
  expect alarm.since == 5m and alarm.dangers() == [:outside]
}

test "silence doesn't hide another danger" {
  var alarm = silenced_for(:outside)
  alarm.raise(:lost, 1s)
  expect alarm.dangers() == [:lost]
}

test "a danger that's rearmed sounds at once" {
  var alarm = silenced_for(:lost)
  alarm.rearm(:lost)
  alarm.raise(:lost, 1s)
  expect alarm.dangers() == [:lost]
}

test "silencing a quiet alarm does nothing" {
  var alarm = Alarm.new()
  alarm.silence(until: 5m)
  expect alarm == Alarm.new()
}

test "a second danger doesn't make the alarm start softly again" {
  var alarm = Alarm.new()
  alarm.raise(:dragging, 1s)
  alarm.raise(:outside, 2m)
  expect alarm.since == 1s and alarm.dangers() == [:outside, :dragging]
}

test "each step is louder, up to the loudest" {
  expect [0s, 29s, 30s, 60s, 24h].map(time => loudness(time, 30s, 3)) == [0, 0, 1, 2, 2]
}
