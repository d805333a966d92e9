import ../rules/gate { Gate }
import ../rules/units { hour, minute }
import ./barn { Barn }
import ./barn_helpers { cow_wearing, first_morning, tick }
import ./floor { Spot }
import ./herd { first_seed }
import ./route { Route }

test "of two cows who lie across a lane from each other, the lower collar is got up first" {
  var animals = first_morning().animals
  (lower, higher) = (cow_wearing(41), cow_wearing(71))
  for cow in [lower, higher] { animals[cow].route = Route.standing(:cubicle(cow), 0) }
  cows: List<CowId> = each([lower, higher], [higher, lower])
  walks = cows.map(cow => Walk { cow, asked_at: 0, milked_if_left: none })
  expect Round { walks }.next_cow(animals) == lower

  // Once the other is walking to the feed fence, she counts as being there.
  animals[higher].route.go_to(:feed(35), 0)
  expect Round { walks }.next_cow(animals) == higher
}

type Errand = fetch_listed(u8) | fetch_round | call_off(u8) | repair | adjust(Gate)

// Each errand is followed by up to ten minutes.
type Errands = List<(Errand, u8)> where it.size <= 20

fn has_ended(round: Round) -> Bool {
  round.walks.all(it => it.stage is :delivered | :refused | :set_off_by_herself)
}

fn cows_by_round(barn: Barn) -> List<List<CowId>> {
  barn.farmer.rounds.map(round => round.walks.map(it => it.cow))
}

// The rounds as README.md describes them, once as many of these cows as fit have joined one.
fn plain_rounds_with(barn: Barn, cows: [CowId]) -> List<List<CowId>> {
  var rounds = cows_by_round(barn)
  if cows.is_empty() { return rounds }
  can_join = barn.farmer.rounds.last() is some(newest)
    and newest.walks.size < 4
    and newest.walks.all(it => it.stage is :finding | :set_off_by_herself)
    and not has_ended(newest)
  if not can_join { rounds.push([]) }
  for cow in cows {
    if rounds[rounds.size - 1].size < 4 { rounds[rounds.size - 1].push(cow) }
  }

  rounds
}

fn run_errand(edit barn: Barn, errand: Errand) {
  listed = barn.cows_to_fetch().map(entry => entry.cow)
  var expected = cows_by_round(barn)
  match errand {
    :fetch_listed(place) => if listed.get(place % 8) is some(cow) {
      expected = plain_rounds_with(barn, [cow])
      barn.fetch(cow)
    }
    :fetch_round => {
      marked = listed.filter(cow => barn.animals[cow].due_at() >= barn.now + 3 * hour)
      expected = plain_rounds_with(barn, marked)
      barn.fetch_round()
    }
    :call_off(place) => {
      cow = barn.farmer.walks().filter(it => it.is_open()).get(place % 4)?.cow else return
      expected = barn.farmer.rounds
        .map(round => round.walks.filter(it => it.cow != cow or it.stage is not :finding))
        .filter(walks => walks.size > 0)
        .map(walks => walks.map(it => it.cow))
      barn.call_off(cow)
    }
    :repair => barn.repair_robot(0)
    :adjust(gate) => barn.set_gate(gate)
  }

  expect cows_by_round(barn) == expected
}

fn plain_place(spot: Spot) -> (Int, F64) {
  :cubicle(cow) = spot else return (0, spot.point().x)
  (if cow < 30 { 0 } else if cow < 90 { 1 } else { 2 }, spot.point().x)
}

fn tick_and_check(edit barn: Barn) {
  before = copy barn.farmer.rounds
  tick(edit barn)
  for index, round in barn.farmer.rounds {
    for place, walk in round.walks {
      was = before[index].walks[place].stage
      if walk.stage is :bringing { expect barn.animals[walk.cow].route.to == :gate }
      if was is :bringing and walk.stage is not :bringing | :refused {
        expect barn.animals[walk.cow].route.to is :line(_) | :robot(_)
      }

      if was is :finding and walk.stage is :bringing {
        expect barn.farmer.rounds[..index].all(earlier => has_ended(earlier))
        here = barn.farmer.route.pose_at(F64(barn.now)).point
        expect barn.animals[walk.cow].route.pose_at(F64(barn.now)).point == here
      }
    }
  }

  expect barn.farmer.route.to == plain_destination(barn)
}

fn plain_destination(barn: Barn) -> Spot {
  current = barn.farmer.rounds.first_where(round => not has_ended(round)) else return :farmhouse
  by_collar = current.walks.filter(it => it.stage is :finding).map(it => it.cow).sorted()
  spots = by_collar.map(cow => barn.animals[cow].route.to)
  spots.sorted_by(spot => plain_place(spot)).first() else :gate
}

test "whatever is asked, rounds are made up and walked by the rules" (seed: u8, errands: Errands) {
  set_time_limit(120s)
  var barn = Barn(seed)

  // On half the herds, the line is about to fill up.
  if seed % 2 == 0 {
    for robot in 0..2 { barn.break_robot(robot) }
    barn.run_until(6 * hour)
  }

  for (errand, ticks) in errands {
    run_errand(edit barn, errand)
    for _ in 0..ticks % 60 { tick_and_check(edit barn) }
  }
}

// The figures are recorded ones: the rounds, the seconds on foot and the deciliters in the tank.
// Almost any change to how the cows or the farmer move will show in them.
test "a morning of one-cow rounds ends with the known time on foot and milk" {
  (seed, figures) = each((first_seed, (44, 23430, 12287)), (first_seed + 1, (25, 13930, 13391)))
  var barn = Barn(seed)
  while not barn.is_over() {
    if barn.farmer.walks().last()?.stage != :finding and barn.cows_to_fetch().first() is some(top) {
      barn.fetch(top.cow)
    }

    barn.run_until(barn.now + 7 * minute)
  }

  expect barn.farmer.rounds.all(round => round.walks.size == 1)
  expect (barn.farmer.rounds.size, barn.farmer.time_on_foot, barn.dairy.tank.total) == figures
}
