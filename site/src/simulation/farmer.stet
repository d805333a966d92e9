// The farmer, who fetches one cow at a time, in the order that they were asked for.
import ../rules/cow { CowId }
import ../rules/units { Seconds, Time }
import ./animal { Animal }
import ./floor { Spot }
import ./walk { Walk }

// The farmer sets off this many seconds after the cow, so as to walk behind her.
const head_start = 12

pub type Stage = finding | driving | delivered | refused | came_herself

pub data Trip {
  cow: CowId,
  asked_at: Time,
  // When she would have been milked out without this trip, if that's within `barn.foresight`.
  milked_if_left: Time?,
  stage: Stage = :finding,
}

pub fn Trip.is_open(self) -> Bool { @stage is :finding | :driving }

pub type Farmer {
  pub readonly walk: Walk,
  pub readonly trips: List<Trip> = [],
  pub readonly time_on_foot: Seconds = 0,
}

pub fn Farmer.new(now: Time) -> Farmer { Farmer { walk: Walk.standing(:farmhouse, now) } }

pub fn Farmer.is_fetching(self, cow: CowId) -> Bool {
  @trips.any(trip => trip.cow == cow and trip.is_open())
}

pub fn Farmer.is_home(self, now: Time) -> Bool { @walk.to is :farmhouse and @walk.has_arrived(now) }

pub fn Farmer.add_trip(edit self, trip: Trip) { @trips.push(trip) }

// Once she's on her feet, it's too late to call it off.
pub fn Farmer.call_off(edit self, cow: CowId) {
  @trips.retain(trip => trip.cow != cow or trip.stage != :finding)
}

pub fn Farmer.close_trip(edit self, cow: CowId, ending: Stage) {
  for edit trip in @trips {
    if trip.cow == cow and trip.is_open() { trip.stage = ending }
  }
}

pub fn Farmer.work(edit self, edit animals: List<Animal>, now: Time, elapsed: Seconds) {
  if not @is_home(now) { @time_on_foot += elapsed }
  current = @trips.find_where(trip => trip.is_open()) else return @head_for(:farmhouse, now)
  if @trips[current].stage is :driving { return }

  edit animal = animals[@trips[current].cow]
  @head_for(animal.walk.to, now)
  if @walk.has_arrived(now) and animal.walk.has_arrived(now) {
    animal.walk.go_to(:gate, now)
    @walk.go_to(:gate, now + head_start)
    @trips[current].stage = :driving
  }
}

// The farmer sees a cow all the way to the gate, but drops any other walk at once.
fn Farmer.head_for(edit self, spot: Spot, now: Time) {
  if @walk.to is :gate { @walk.go_to(spot, now) } else { @walk.turn_to(spot, now) }
}
