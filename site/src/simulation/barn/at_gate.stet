// What happens when a cow gets to the gate, and joins the line behind it.
part of barn

// The gate treats a fetched cow like any other, but she waits there if the line is full.
fn Barn.try_gate(edit self, cow: CowId) {
  // She waits from now, with her own temper, and as a fetched cow if the farmer brought her.
  spec arrival = Waiter {
    cow,
    temper: old @dairy.cows[cow].temper,
    joined: old @now,
    is_fetched: old @farmer.is_fetching(cow),
  }

  claim every waiter in @line.waiters { waiter == arrival or (old @line.waiters).has(waiter) }

  // If the gate admits her, only a full line keeps her out.
  claim if @dairy.gate.admits(@dairy.cows[cow], @now) {
    @line.waiters.has(arrival) or @line.waiters.size >= (if arrival.is_fetched { 12 } else { 8 })
  }

  // Nothing happens to a cow who's brought to a full line, so she stays at the gate.
  claim if old @farmer.is_bringing(cow) and old @line.waiters.size == 12 {
    identical(self, old self)
  }

  claim every id in 0..herd_size {
    if (old self).owes_place(id, @now) { @holds_place(id) }
  }

  // A half-milked cow is never sent away while there's a place for her to stand.
  claim if @dairy.cows[cow].left_behind is not none {
    @line.waiters.has(arrival) or @line.waiters.size == 12
  }

  is_fetched = @farmer.is_fetching(cow)
  if is_fetched and @line.is_full() { return }
  decision = @dairy.gate.decide(@dairy.cows[cow], @now)
  @farmer.hand_over(cow, decision.admits)
  if not decision.admits { return @suffer_setback(cow, :refused(decision)) }
  newcomer = Waiter { cow, temper: @dairy.cows[cow].temper, joined: @now, is_fetched }
  match @line.join(newcomer, is_unfinished: decision == :unfinished) {
    :no_room => return @suffer_setback(cow, :crowded_out)
    :pushed_out(victim) => @suffer_setback(victim, :pushed_out(cow))
    :joined => {}
  }

  @news.push(News { time: @now, cow, happening: :admitted })
  @close_up_line()
}

fn Barn.close_up_line(edit self) {
  for place, waiter in @line.waiters { @animals[waiter.cow].route.go_to(:line(place), @now) }
}
