// The line between the gate and the robots, where bold cows push timid ones out.
import ../rules/cow { CowId, Temper }
import ../rules/units { Time, minute }
import ./waits { Wait, longest_first }

// The last four places are kept for cows that the farmer brings, and those whose milking failed.
pub const open_places = 8
pub const all_places = 12

const long_wait = 60 * minute

pub data Waiter { cow: CowId, temper: Temper, joined: Time, is_fetched: Bool = false }

pub type Joining = joined | no_room | pushed_out(CowId)

pub type Line { pub readonly waiters: List<Waiter> }
  claim @waiters.size <= all_places
  // Until her turn comes, nobody loses her place but a timid cow who came by herself.
  claim every method except [take_first] {
    every waiter in old @waiters {
      if waiter.is_fetched or waiter.temper != :timid { @waiters.has(waiter) }
    }
  }

pub fn Line.new() -> Line { Line { waiters: [] } }

pub fn Line.is_full(self) -> Bool { @waiters.size == all_places }

// A fetched cow goes ahead of all who came by themselves. A bold cow takes the place of the first
// timid one that the farmer didn't bring.
pub fn Line.join(edit self, newcomer: Waiter, is_unfinished: Bool = false) -> Joining {
  claim if result is :no_room { identical(self, old self) } else { @waiters.has(newcomer) }
  claim if result is :no_room {
    @waiters.size >= (if newcomer.is_fetched or is_unfinished { 12 } else { 8 })
  }

  // Nobody else gets in, and nobody leaves but the one timid cow that the result names.
  claim @waiters.size == old @waiters.size + (if result is :joined { 1 } else { 0 })
  claim every waiter in @waiters { waiter == newcomer or (old @waiters).has(waiter) }
  claim every waiter in old @waiters { @waiters.has(waiter) or result == :pushed_out(waiter.cow) }
  claim if result is :pushed_out(cow) {
    newcomer.temper == :bold
      and any it in old @waiters { it.cow == cow and it.temper == :timid and not it.is_fetched }
  }

  if newcomer.is_fetched {
    if @is_full() { return :no_room }
    @waiters.insert(@waiters.count(waiter => waiter.is_fetched), newcomer)
    return :joined
  }

  weakest = @waiters.find_where(waiter => waiter.temper == :timid and not waiter.is_fetched)
  if newcomer.temper == :bold and weakest is some(place) {
    return :pushed_out(replace(edit @waiters[place], newcomer).cow)
  }

  places = if is_unfinished { all_places } else { open_places }
  if @waiters.size >= places { return :no_room }
  @waiters.push(newcomer)
  :joined
}

pub fn Line.take_first(edit self) -> CowId? {
  // Just the first cow leaves, and the others keep their order.
  claim result == (old @waiters).first()?.cow
  claim if result is none { @waiters.is_empty() } else { @waiters == (old @waiters)[1..] }

  if @waiters.is_empty() { none } else { @waiters.remove(0).cow }
}

pub fn Line.long_waits(self, now: Time) -> List<Wait> {
  // No cow stands here for an hour unnoticed, and each wait that's given is true.
  claim every waiter in @waiters {
    if now - waiter.joined >= 3600 { result.any(wait => wait.cow == waiter.cow) }
  }

  claim every wait in result {
    wait.span >= 3600 and @waiters.any(it => it.cow == wait.cow and it.joined + wait.span == now)
  }

  all = @waiters.map(waiter => Wait { cow: waiter.cow, span: now - waiter.joined })
  longest_first(all.filter(wait => wait.span >= long_wait))
}
