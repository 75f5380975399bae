import ./samples { network_of }

const sample = "services: a, b, c, log\na -> b, log\nb -> log\nc -> a, c\nb -> c"

expect choose(network_of(sample), 2) == [:tabs, :repeat_callee, :repeat_callee, :tabs, :tabs, :tabs]

test "a crowded service gives up its tabs, and then its references" {
  parsed = network_of(sample)
  var crossings = choose(parsed, 2)
  expect relieve(edit crossings, Set(), parsed.calls, [0, 1, 2, 3], 0)
  expect crossings[..4] == [:repeat_caller, :repeat_callee, :repeat_callee, :repeat_callee]
  expect relieve(edit crossings, Set(), parsed.calls, [0, 1, 2, 3], 0)
  expect crossings[..4] == [:repeat_caller, :repeat_caller, :repeat_callee, :repeat_callee]
  expect not relieve(edit crossings, Set(), parsed.calls, [0, 1, 2, 3], 0)
}

test "a call that's handed back to its caller stays there" {
  calls = network_of("services: a, b\na -> b").calls
  var crossings: List<Crossing> = [:repeat_caller], handed_back = Set<Size>()
  expect hand_back(edit crossings, edit handed_back, calls, [0, 1], 1)
  expect crossings == [:repeat_callee]
  expect not relieve(edit crossings, handed_back, calls, [0, 1], 0)
  expect not hand_back(edit crossings, edit handed_back, calls, [0, 1], 1)
}
