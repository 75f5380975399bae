import ./network { Network }

type Six = Int where 0 <= it < 6

const allowed: List<Int> = [10, 20, 4, 20, 10, 7]

// Counts the boxes and wires that one page would show.
fn model_load(calls: [(Six, Six, Crossing)], page_of: [Size], page: Size) -> Int {
  var boxes = page_of.count(each => each == page), wires = 0, repeated = Set<Int>()
  for (caller, callee, crossing) in calls {
    has_caller = page_of[caller] == page
    has_callee = page_of[callee] == page
    if has_caller and has_callee {
      wires += 1
    } else if crossing is :tabs and (has_caller or has_callee) {
      boxes += 1
      wires += 1
    } else if crossing is :repeat_callee and has_caller {
      repeated.add(callee)
      wires += 1
    } else if crossing is :repeat_caller and has_callee {
      repeated.add(caller)
      wires += 1
    }
  }

  3 * (boxes + repeated.size) + wires
}

// The least budget that's allowed by a name on that page, in a home, a tab or a repeat.
fn model_budget(calls: [(Six, Six, Crossing)], page_of: [Size], page: Size) -> Int {
  var least = 20
  for service, budget in allowed {
    is_shown = page_of[service] == page or calls.any(((caller, callee, crossing)) => {
      caller == service and page_of[callee] == page and crossing is not :repeat_callee
        or callee == service and page_of[caller] == page and crossing is not :repeat_caller
    })

    if is_shown { least = min(least, budget) }
  }

  least
}

test "the running counts match a recount" (
  calls: List<(Six, Six, Crossing)>,
  moves: List<(Six, Six)>,
) {
  work = Workload.new(
    Units { unit_of: [0, 1, 2, 3, 4, 5], count: 6 },
    calls.map(((caller, callee, _)) => Call { caller, callee }),
    calls.map(call => call.2),
    allowed,
  )
  var tally = Tally.new(work)
  first_cost = tally.cost
  for (unit, page) in moves { tally.move(work, unit, page) }

  loads = List.filled_by(6, page => model_load(calls, tally.page_of, page))
  expect tally.loads == loads

  budgets = List.filled_by(6, page => model_budget(calls, tally.page_of, page))
  expect tally.budgets == budgets
  expect tally.overload == List.filled_by(6, page => max(loads[page] - budgets[page], 0)).sum()

  for unit in 0..6 { tally.move(work, unit, unit) }
  expect tally.cost == first_cost
}
