// The farmer, who walks one round at a time, in the order that they were started.
import ../rules/cow { CowId }
import ../rules/units { Seconds, Time }
import ./animal { Animal }
import ./floor { Spot }
import ./round { Round, Stage, Walk, most_in_round }
import ./route { Route }

// The farmer sets off this many seconds after the last cow, so as to walk behind her.
const head_start = 12

pub type Farmer {
  pub readonly route: Route,
  pub readonly rounds: List<Round> = [],
  pub readonly time_on_foot: Seconds = 0,
}
  claim every round in @rounds { 1 <= round.walks.size <= 4 }
  // No cow is got up while an earlier round is unfinished.
  claim every later in 0..@rounds.size {
    every earlier in 0..later {
      has_ended(@rounds[earlier]) or is_undisturbed(@rounds[later])
    }
  }
  // Once a cow is up, only the gate's decision ends her walk, wherever the farmer goes.
  claim every method except [hand_over] {
    every cow: CowId {
      if (old self).is_bringing(cow) { @is_bringing(cow) }
    }
  }

spec fn has_ended(round: Round) -> Bool {
  every walk in round.walks { walk.stage is :delivered | :refused | :set_off_by_herself }
}

spec fn is_undisturbed(round: Round) -> Bool {
  every walk in round.walks { walk.stage is :finding | :set_off_by_herself }
}

pub spec fn Farmer.is_bringing(self, cow: CowId) -> Bool {
  any round in @rounds {
    any walk in round.walks { walk.cow == cow and walk.stage is :bringing }
  }
}

pub fn Farmer.new(now: Time) -> Farmer { Farmer { route: Route.standing(:farmhouse, now) } }

pub fn Farmer.walks(self) -> List<Walk> { @rounds.flat_map(round => round.walks) }

pub fn Farmer.is_fetching(self, cow: CowId) -> Bool {
  @rounds.any(round => round.walks.any(walk => walk.cow == cow and walk.is_open()))
}

pub fn Farmer.is_home(self, now: Time) -> Bool {
  @route.to is :farmhouse and @route.has_arrived(now)
}

// How many cows fit in the round that the next one would join.
pub fn Farmer.room_in_round(self) -> Int {
  if @rounds.last() is some(newest) and newest.room() > 0 { newest.room() } else { most_in_round }
}

pub fn Farmer.add_walk(edit self, walk: Walk) {
  proved require walk.stage is :finding

  if @rounds.last() is some(newest) and newest.room() > 0 {
    @rounds[@rounds.size - 1].walks.push(walk)
  } else {
    @rounds.push(Round { walks: [walk] })
  }
}

// Once she's on her feet, it's too late to call it off.
pub fn Farmer.call_off(edit self, cow: CowId) {
  for edit round in @rounds {
    round.walks.retain(walk => walk.cow != cow or walk.stage != :finding)
  }

  @rounds.retain(round => not round.walks.is_empty())
}

// If the farmer was still on the way to her, that ends her walk.
pub fn Farmer.note_set_off_by_herself(edit self, cow: CowId) {
  for edit round in @rounds { round.move_on(cow, :finding, :set_off_by_herself) }
}

// The gate has admitted or refused her.
pub fn Farmer.hand_over(edit self, cow: CowId, is_admitted: Bool) {
  claim every other: CowId {
    if other != cow and (old self).is_bringing(other) { @is_bringing(other) }
  }

  ending: Stage = if is_admitted { :delivered } else { :refused }
  for edit round in @rounds { round.move_on(cow, :bringing, ending) }
}

pub fn Farmer.work(edit self, edit animals: List<Animal>, now: Time, elapsed: Seconds) {
  // All that the farmer does to a cow is send her to the gate, as one who's being brought.
  claim animals.size == old animals.size
  claim every cow: CowId {
    if cow < animals.size and not identical(animals[cow], (old animals)[cow]) {
      identical(animals[cow], Animal { ..(old animals)[cow], route: animals[cow].route })
        and animals[cow].route.to is :gate
        and @is_bringing(cow)
    }
  }

  if not @is_home(now) { @time_on_foot += elapsed }
  current = @rounds.find_where(round => round.is_open()) else return @head_for(:farmhouse, now)
  cow = @rounds[current].next_cow(animals) else return @head_for(:gate, now)
  @head_for(animals[cow].route.to, now)
  if not @route.has_arrived(now) or not animals[cow].route.has_arrived(now) { return }

  animals[cow].route.go_to(:gate, now)
  @rounds[current].move_on(cow, :finding, :bringing)
  match @rounds[current].next_cow(animals) {
    some(next) => @route.go_to(animals[next].route.to, now)
    none => @route.go_to(:gate, now + head_start)
  }
}

// The farmer takes the last few steps to the gate, but drops any other route at once.
fn Farmer.head_for(edit self, spot: Spot, now: Time) {
  is_by_gate = @route.to is :gate and @route.has_arrived(now + head_start)
  if is_by_gate { @route.go_to(spot, now) } else { @route.turn_to(spot, now) }
}
