// What the claims under `Barn` mean. These are kept apart from the code that they check, and have
// their own numbers.
part of barn

spec fn Barn.is_past_gate(self, cow: CowId) -> Bool {
  @line.waiters.any(waiter => waiter.cow == cow) or @dairy.is_in_robot(cow)
}

// No cow gets into the line or a robot unless the gate admits her.
spec fn only_admitted_get_in(before: Barn, after: Barn) -> Bool {
  every cow in 0..herd_size {
    if after.is_past_gate(cow) and not before.is_past_gate(cow) {
      before.dairy.gate.admits(before.dairy.cows[cow], after.now)
    }
  }
}

spec fn can_be_pushed(waiter: Waiter) -> Bool { waiter.temper == :timid and not waiter.is_fetched }

// Unless she's timid and came by herself, a cow leaves the line only for a robot.
spec fn places_are_kept(before: Barn, after: Barn) -> Bool {
  every waiter in before.line.waiters {
    can_be_pushed(waiter) or after.line.waiters.has(waiter) or after.dairy.is_in_robot(waiter.cow)
  }
}

spec fn Barn.owes_place(self, cow: CowId, now: Time) -> Bool {
  @farmer.is_bringing(cow) and @dairy.gate.admits(@dairy.cows[cow], now)
}

spec fn Barn.holds_place(self, cow: CowId) -> Bool {
  @farmer.is_bringing(cow) or @line.waiters.any(waiter => waiter.cow == cow and waiter.is_fetched)
}

// A cow who has been got up, and whom the gate would admit, is brought until she has a place from
// which she can't be pushed.
spec fn brought_cows_get_in(before: Barn, after: Barn) -> Bool {
  every cow in 0..herd_size {
    if before.owes_place(cow, after.now) { after.holds_place(cow) or after.dairy.is_in_robot(cow) }
  }
}

// Her last visit gives way only to one that ends now, and any setback in it is in the news.
spec fn visits_are_true(before: Barn, after: Barn) -> Bool {
  every cow in 0..herd_size {
    visit = after.animals[cow].last_visit
    is_told = if visit.outcome is :setback(setback) {
      any news in after.news {
        news.cow == cow and news.time == after.now and news.happening == :setback(setback)
      }
    }

    visit == before.animals[cow].last_visit or (visit.ended == after.now and is_told)
  }
}

// A job that has just ended or begun did so at this very time.
spec fn goes_by_clock(before: Robot, after: Robot, now: Time) -> Bool {
  (after.since == before.since or after.since == now)
    and every at in before.history.size..after.history.size { after.history[at].to == now }
}
