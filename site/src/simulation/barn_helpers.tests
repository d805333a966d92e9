// What the tests share for playing a morning with no page.
import ../rules/cow { CowId }
import ../rules/units { minute }
import ./barn { Barn }
import ./herd { first_seed }
import ./round { Stage }
import ./times { start_time, tick_length }

// The herd that the page opens with, at 05:00.
pub fn first_morning() -> Barn { Barn(first_seed) }

// The first morning if it's left alone, for a test to work out what the page should show.
pub fn barn_after_half_hours(count: Int) -> Barn {
  var barn = first_morning()
  barn.run_until(start_time + count * 30 * minute)
  barn
}

// A test names a cow of a real herd by her collar, as the page does, so Neeltje 51 is 51.
pub fn cow_wearing(collar: Int) -> CowId { collar - 1 }

pub fn collar_of(cow: CowId) -> Int { cow + 1 }

// The barn's own tick is private.
pub fn tick(edit barn: Barn) { barn.run_until(barn.now + tick_length) }

pub fn stages(barn: Barn) -> List<Stage> { barn.farmer.walks().map(walk => walk.stage) }
