// Makes up a herd. The same seed always gives the same cows, with the same habits.
import random { Rng }
import ../rules/cow { Cow, CowId, Flag, Temper }
import ../rules/units { Seconds, Time, hour, liter, minute }
import ./animal { Animal, Visit }
import ./route { Route }

// This herd makes a good first morning, with a line at the robots and a few cows overdue.
pub const first_seed = 6

// As on many Dutch farms, a name runs in a family, and the collar number tells the cows apart.
const family_names = """
  Antje Bertha Clara Dirkje Els Femke Geertje Hiltje Ietje Jantje Klaasje Lies Marijke Neeltje
  Oukje Pietje Roosje Sjoukje Tetje Wietske Aaltje Boukje Corrie Dina Froukje Grietje Hendrika
  Jeltje Lotte Mina Nel Rinske Saartje Trijntje Willemien Ymkje Zwaantje
  """

// Each cow has a stream of random numbers to herself, so that what the farmer does to one cow
// doesn't reshuffle the luck of all the others.
pub fn make_cow(seed: Int, id: CowId, now: Time) -> (Cow, Animal) {
  var rng = random.stream(seed, id)
  (usual_gap, since_milking) = pick_rhythm(edit rng)
  cow = Cow {
    name: name_of(id),
    temper: temper_for(rng.below(100)),
    daily_yield: rng.between(22 * liter, 44 * liter),
    last_milked: now - since_milking,
    flag: if rng.chance(0.06) { rng.choice(Flag.all) } else { none },
  }

  last_visit = Visit { outcome: :milked, ended: cow.last_milked }
  next_visit = max(cow.last_milked + usual_gap, now + rng.below(90 * minute))
  flow_a_minute = rng.between(18, 30)
  restless_at = now + rng.below(100 * minute)
  route = Route.standing(:cubicle(id), now)
  (cow, Animal { rng, route, usual_gap, flow_a_minute, last_visit, next_visit, restless_at })
}

// Returns how long she likes to leave it between milkings, and how long it has been. About one cow
// in nine is lazy, and some of the others are running a little late.
fn pick_rhythm(edit rng: Rng) -> (Seconds, Seconds) {
  if rng.chance(0.11) {
    return (rng.between(16 * hour, 21 * hour), rng.between(5 * hour, 14 * hour))
  }

  usual_gap = rng.between(6 * hour, 10 * hour)
  (usual_gap, rng.between(10 * minute, usual_gap + 90 * minute))
}

fn name_of(id: CowId) -> Text {
  names = family_names.words().list()
  "{names[id % names.size]} {id + 1}"
}

table temper_for(percentile: Int) -> Temper {
  0..=21  => :timid
  22..=74 => :calm
  else    => :bold
}
