import ./crossing { Crossing }
import ./network { Call }
import ./units { Units }

fn workload(count: Size, calls: [Call], budget: Int) -> Workload {
  units = Units { unit_of: List.filled_by(count, unit => unit), count }
  Workload.new(units, calls, List.filled(calls.size, Crossing.tabs), List.filled(count, budget))
}

// Service n is in team n % teams. Each calls two teammates, and each team calls the next one once.
fn ring_of_teams(teams: Size, team_size: Size) -> List<Call> {
  var calls = List<Call>()
  count = teams * team_size
  for caller in 0..count {
    for ahead in 1..=2 {
      calls.push(Call { caller, callee: (caller + ahead * teams) % count })
    }
  }

  for team in 0..teams {
    calls.push(Call { caller: team, callee: (team + 1) % teams })
  }

  calls
}

test "cuts between teams, and not through them" {
  pages = cut(workload(80, ring_of_teams(8, 10), 70))
  expect pages.size == 8
  expect pages.all(units => units.all(unit => unit % 8 == units[0] % 8))
}

test "a chain is cut as few times as it can be" {
  // The longest run that fits is 8 services between two tabs, or 9 at an end of the chain.
  calls = List.filled_by(39, caller => Call { caller, callee: caller + 1 })
  pages = cut(workload(40, calls, 40))
  expect calls.count(call => pages.any(units => units.has(call.caller) != units.has(call.callee)))
    == 4
}

expect cut(workload(25, [], 30)).size == 3

type Twelve = Int where 0 <= it < 12

test "each unit gets one page, and no shared page is over the budget" (
  pairs: List<(Twelve, Twelve)>,
) {
  work = workload(12, pairs.map(((caller, callee)) => Call { caller, callee }), 30)
  pages = cut(work)
  expect pages.flat_map(units => units).sorted() == List.filled_by(12, unit => unit)

  discounted = with_large_units_discounted(work)
  var tally = Tally.new(discounted)
  for units in pages {
    for unit in units { tally.move(discounted, unit, units[0]) }
  }

  expect tally.overload == 0
}

expect halve(workload(8, ring_of_teams(2, 4), 99), [0, 1, 2, 3, 4, 5, 6, 7]).0.size == 4
