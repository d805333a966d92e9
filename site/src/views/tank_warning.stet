// The warnings about flagged cows' milk that's already in the tank.
import ../morning
import ../rules/cow { CowId }
import ../rules/suspect_milk { SuspectMilk, share_of }
import ../rules/units { clock_text, liters_text }
import ./wording { separator_before }

// `name` draws one cow's name.
pub view TankWarning(name: view(CowId), ...p) {
  live suspect = SuspectMilk(morning.barn.dairy)
  live count = @suspect.cows.size

  if @count > 0 {
    <p class="alert danger tank-warning" ...>
      "The tank holds {liters_text(@suspect.amount)} from "
      "{@count.with_noun("cow who is", "cows who are")} now flagged: "
      for i, cow in @suspect.cows key cow {
        {separator_before(i, @count)}
        name(cow)
      }
      "."
    </p>
  }
}

pub view ShareWarning(id: CowId) {
  live share = share_of(morning.barn.dairy, id)

  if not @share.times.is_empty() {
    <p class="alert danger share-warning">
      "The tank holds {liters_text(@share.amount)} of her milk, from "
      for i, time in @share.times key i {
        "{separator_before(i, @share.times.size)}{clock_text(time)}"
      }
      "."
    </p>
  }
}
