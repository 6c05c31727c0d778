// What a booking that's being typed would do to the rest of the plan.
import ../office
import ../parts/effects { Effects }
import ../rules/impact
import ../rules/outlook
import ../rules/schedule { Schedule }
import ../rules/trips { BookingId }
import ../words

pub view Outlook(id: BookingId, after: Schedule) {
  live others = impact.effects(office.schedule, after, office.today).filter(
    it => it.seat.booking != id
      and it.outcome(office.today) is :loses_bike | :gains_bike | :needs_van
  )

  <div class="card stack outlook" role="status">
    <p>{describe_vans(extra_van_moves(after))}</p>
    if not @others.is_empty() { <Effects effects={@others} plan={after}/> }
  </div>
}

fn extra_van_moves(after: Schedule) -> Int {
  outlook.van_moves(after, office.today) - outlook.van_moves(office.schedule, office.today)
}

fn describe_vans(extra: Int) -> Text {
  if extra == 0 { return "This adds no work for the van." }
  if extra > 0 {
    "This adds {words.bikes(extra)} to the van's runs."
  } else {
    "This takes {words.bikes(-extra)} off the van's runs."
  }
}
