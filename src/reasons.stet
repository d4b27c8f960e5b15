// Why someone was skipped or refused, in words that suit both the manager and that person.
import zone { Zone }
import ./history { Refusal }
import ./staff { Obstacle }
import ./times

pub fn of_obstacle(obstacle: Obstacle, local: Zone) -> Text {
  match obstacle {
    :not_on_staff => "not on the staff"
    :wrong_role => "not listed for this role"
    :on_leave => "on leave"
    :off_sick => "off sick"
    :working(shift) => "already working {times.format_span(shift, local)}"
    :too_little_rest(shift) => "too little rest beside {times.format_span(shift, local)}"
    :over_weekly_limit(total) => "would work {times.format_duration(total)} in seven days"
  }
}

pub table of_refusal(refusal: Refusal) -> Str {
  :not_offered    => "there's no such offer"
  :offer_expired  => "the offer has expired"
  :taken          => "the shift has gone to someone else"
  :canceled       => "the opening was canceled"
  :shift_began    => "the shift has begun"
  :already_chosen => "the shift is confirmed, and only the manager can cancel it"
}
