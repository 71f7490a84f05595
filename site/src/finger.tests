const spot = Landing { x: 100.0, y: 100.0 }

// What a slider does at each of these happenings, in turn.
fn responses_to(happenings: [Happening]) -> List<Response> {
  var finger = Finger.free, responses = List<Response>()
  for happening in happenings {
    (next, response) = finger.after(happening)
    finger = next
    responses.push(response)
  }

  responses
}

test "a mouse or a key sets a slider at once" {
  expect responses_to([:knob_jumps(7), :moves_to(0.0, 0.0), :lifts, :knob_is_dropped])
    == [Response.set(7), :nothing, :nothing, :let_go]
}

test "a tap sets a slider as it lifts" {
  expect responses_to([:lands(spot, false), :knob_jumps(7), :lifts, :touch_ends])
    == [Response.nothing, :hold, :set(7), :let_go]
}

test "a finger sets a slider once it has gone far enough sideways, and from then on" {
  expect responses_to([
    :lands(spot, false),
    :knob_jumps(7),
    :moves_to(116.0, 100.0),
    :moves_to(117.0, 100.0),
    :knob_jumps(8),
  ]) == [Response.nothing, :hold, :nothing, :set(7), :set(8)]
}

test "a finger that scrolls neither sets a slider nor lets go of it, and leaves it free" {
  expect responses_to([:lands(spot, false), :knob_jumps(7), :touch_ends, :knob_jumps(8)])
    == [Response.nothing, :hold, :nothing, :set(8)]
}

test "a tap that stops a coasting page sets no slider" {
  expect responses_to([:lands(spot, true), :knob_jumps(7), :lifts, :touch_ends])
    == [Response.nothing, :hold, :nothing, :nothing]
}
