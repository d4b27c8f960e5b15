const names: List<Text> = ["ann", "bo", "cy"]

fn three() -> Rotation {
  var rotation = Rotation.new()
  for name in names { rotation.join(name) }
  rotation
}

test "a round goes to the back in its own order, whichever send ends first" {
  var rotation = three()
  for name in ["ann", "bo"] { rotation.begin_send(name) }
  rotation.end_send("bo", was_sent: true)
  rotation.end_send("ann", was_sent: true)
  expect rotation.in_order(names) == ["cy", "ann", "bo"]
}

test "a failed send leaves its person at the front" {
  var rotation = three()
  for name in ["ann", "bo"] { rotation.begin_send(name) }
  rotation.end_send("ann", was_sent: false)
  rotation.end_send("bo", was_sent: true)
  expect rotation.in_order(names) == ["ann", "cy", "bo"]
  expect not rotation.is_sending("ann")
}

test "a newcomer joins at the back, and joining again changes nothing" {
  var rotation = three()
  for name in ["di", "ann"] { rotation.join(name) }
  expect rotation.in_order(["di", "cy", "ann"]) == ["ann", "cy", "di"]
}
