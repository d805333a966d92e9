// The cows that the page lists or counts.
part of barn

pub fn Barn.cows_to_fetch(self) -> List<Entry> {
  sightings = List.filled_by(herd_size, cow => Sighting {
    is_available: @is_available(cow),
    pushes: @animals[cow].pushes_since_milking,
  })

  fetch_list.rank(@dairy, sightings, @now)
}

fn Barn.is_available(self, cow: CowId) -> Bool {
  @animals[cow].is_roaming() and not @farmer.is_fetching(cow)
}

// The cows on the fetch list who won't come soon, in its order.
pub fn Barn.marked_cows(self) -> List<CowId> {
  @cows_to_fetch().map(entry => entry.cow).filter(cow => @animals[cow].wont_come_soon(@now))
}

// The overdue cows that the gate's settings keep from being milked.
pub fn Barn.cows_shut_out(self) -> List<Wait> {
  var shut_out = List<Wait>()
  for id, cow in @dairy.cows {
    if @animals[id].route.to is :line(_) | :robot(_) { continue }
    if cow.is_overdue(@now) and not @dairy.gate.admits(cow, @now) {
      shut_out.push(Wait { cow: id, span: cow.time_since_emptied(@now) })
    }
  }

  longest_first(shut_out)
}

pub fn Barn.overdue_count(self) -> Int { @dairy.cows.count(cow => cow.is_overdue(@now)) }
