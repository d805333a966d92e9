// How each cow moves about, and what she does after a setback.
part of barn

fn Barn.move_cow(edit self, cow: CowId) {
  claim every id in 0..herd_size {
    if (old self).owes_place(id, @now) { @holds_place(id) }
  }

  if not @animals[cow].route.has_arrived(@now) { return }
  if @animals[cow].route.to is :gate { return @try_gate(cow) }
  if not @animals[cow].is_roaming() { return }
  if @now >= @animals[cow].next_visit {
    @animals[cow].route.go_to(:gate, @now)
    @farmer.note_set_off_by_herself(cow)
  } else if @now >= @animals[cow].restless_at and not @farmer.is_fetching(cow) {
    @wander(cow)
  }
}

// She goes to eat, unless she has just eaten or the place that she fancies is taken.
fn Barn.wander(edit self, cow: CowId) {
  place = Spot.feed(@animals[cow].rng.below(feed_places))
  will_eat =
    @animals[cow].route.to is not :feed(_) and @animals.all(other => other.route.to != place)
  edit animal = @animals[cow]
  animal.route.go_to(if will_eat { place } else { :cubicle(cow) }, @now)
  minutes = if will_eat { animal.rng.between(20, 45) } else { animal.rng.between(30, 100) }
  animal.restless_at = @now + minutes * minute
}

// The news tells of it, and she goes back to the herd until she feels like trying again.
fn Barn.suffer_setback(edit self, cow: CowId, setback: Setback) {
  @news.push(News { time: @now, cow, happening: :setback(setback) })
  @animals[cow].plan_visit(:setback(setback), @now)
  @wander(cow)
}
