// Which questions the office is asked before a change is made, and in what order.
import ./bike { BikeNumber }
import ./change { Change }
import ./impact { Handout }
import ./schedule { Schedule }
import ./trips { Day, Seat }

// `give_up` and `still_at_depot` are both about bikes that are taken from riders who leave today. A
// correction has already said where they are, so it gets the first, which says what each rider
// gets.
pub type Question =
  | leave_behind(List<BikeNumber>, moved_to: Day)
  | give_up(List<Handout>)
  | still_at_depot(List<Handout>)
  | leave_short(List<Seat>)

// `before` and `after` are the plans on either side of the change.
pub fn about(change: Change, before: Schedule, after: Schedule, today: Day) -> List<Question> {
  taken = impact.taken_back(before, after, today)
  losers = impact.left_short(before, after, today)
  questions: List<Question> = match change {
    // To choose a swap is already to say which bike the rider has.
    :swap_bike(_, _) => [:leave_short(losers)]
    :move_run(run, day) => [
      :leave_behind(impact.left_behind(before, after, run, day), day),
      :still_at_depot(taken),
      :leave_short(losers),
    ]

    // The first question says which of its riders would have no bike, so the second leaves them
    // out.
    _ if change.is_correction() => [
      :give_up(taken),
      :leave_short(losers.filter(seat => not taken.any(it => it.seat == seat))),
    ]
    else => [:still_at_depot(taken), :leave_short(losers)]
  }

  questions.filter(question => not question.is_about_nothing())
}

fn Question.is_about_nothing(self) -> Bool {
  match self {
    :leave_behind(bikes, _) => bikes.is_empty()
    :give_up(taken) | :still_at_depot(taken) => taken.is_empty()
    :leave_short(losers) => losers.is_empty()
  }
}
