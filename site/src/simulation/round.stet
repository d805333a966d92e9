// A round is the few cows that the farmer gets up in one go.
import ../rules/cow { CowId }
import ../rules/dairy { RobotId }
import ../rules/units { Time }
import ./animal { Animal }

pub const most_in_round = 4

pub type Stage = finding | bringing | delivered | refused | set_off_by_herself

// One cow's part of a round, which is judged as a walk of her own.
pub data Walk {
  cow: CowId,
  asked_at: Time,
  // When she would have been milked out without this walk, if that's within ten hours.
  milked_if_left: Time?,
  // The robots that were broken when it was asked for. That time supposes their repair began then.
  supposed_repairs: List<RobotId> = [],
  stage: Stage = :finding,
}

pub fn Walk.is_open(self) -> Bool { @stage is :finding | :bringing }

fn Walk.was_got_up(self) -> Bool { @stage is :bringing | :delivered | :refused }

// Its walks are in the order that they were asked for.
pub data Round { walks: List<Walk> }

pub fn Round.is_open(self) -> Bool { @walks.any(walk => walk.is_open()) }

// How many more cows may join it.
pub fn Round.room(self) -> Int {
  is_closed = not @is_open() or @walks.any(walk => walk.was_got_up())
  if is_closed { 0 } else { most_in_round - @walks.size }
}

pub fn Round.next_cow(self, animals: [Animal]) -> CowId? {
  waiting = @walks.filter(walk => walk.stage is :finding)
  waiting.min_by(walk => (animals[walk.cow].route.to.place_in_round(), walk.cow))?.cow
}

pub fn Round.move_on(edit self, cow: CowId, from: Stage, to: Stage) {
  for edit walk in @walks {
    if walk.cow == cow and walk.stage == from { walk.stage = to }
  }
}
