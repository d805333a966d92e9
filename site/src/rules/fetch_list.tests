import ./gate { Gate }

fn milked(hours_ago: Int, liters_a_day: Int = 30) -> Cow {
  Cow { name: "Antje", daily_yield: liters_a_day * 10, last_milked: -hours_ago * hour }
}

// The rest of the herd is due, and has no reason to be fetched.
fn listed(
  first_cows: [Cow],
  pushed: List<Int> = [],
  away: List<Int> = [],
  gate: Gate = Gate {},
) -> List<(CowId, Reason)> {
  var dairy = Dairy(List.filled_by(herd_size, id => first_cows.get(id) else milked(9)), 0)
  dairy.set_gate(gate)
  sightings = List.filled_by(herd_size, id => Sighting {
    is_available: not away.has(id),
    pushes: pushed.count(it => it == id),
  })

  rank(dairy, sightings, 0).map(entry => (entry.cow, entry.reason))
}

test "cows that are merely due aren't listed" { expect listed([milked(11)]).is_empty() }

test "a failed milking comes first, and then the most milk carried the longest" {
  failed = Cow { ..milked(0), left_behind: cow.Leftover { amount: 40, last_emptied: -7 * hour } }
  expect listed([milked(12), milked(14), milked(13, liters_a_day: 44), failed])
    == [(3, :unfinished), (2, :overdue), (1, :overdue), (0, :overdue)]
}

test "being pushed out puts a cow on the list, and each push moves her up" {
  expect listed([milked(12), milked(10)], pushed: [1]) == [(0, :overdue), (1, :pushed_out)]
  expect listed([milked(12), milked(10)], pushed: [1, 1]) == [(1, :pushed_out), (0, :overdue)]
}

test "a tie goes to the lower number" {
  expect listed([milked(13), milked(13)]) == [(0, :overdue), (1, :overdue)]
}

test "a cow isn't listed if she's already coming, or the gate would refuse her" {
  strict = Gate { least_liters: 16, longest_wait_hours: 16 }
  expect listed([milked(17), milked(13, liters_a_day: 20)], away: [0], gate: strict).is_empty()
}

test "when the whole herd is overdue, the list has each cow once" {
  cows = List.filled_by(herd_size, id => milked(13, liters_a_day: 20 + id))
  expect listed(cows).map(entry => Int(entry.0)) == List.filled_by(herd_size, place => 119 - place)
}
