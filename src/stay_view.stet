// Shows each kind of driver when they would have to leave.
import extra/term_ui as ui
import extra/tui { Run, Style }
import ./stay { Deadline, Driver }
import ./styles { bold, dim, heading }
import ./week { Minute, Week, days_per_week, minutes_per_day, minutes_per_slot }
import ./wording { clock_text, day_names }

pub const height = 1 + Driver.all.size

pub fn show(week: Week, arrival: Minute) {
  heading(title(week, arrival))
  for driver in Driver.all {
    name = Run { text: driver.title.pad_end(15) }
    ui.styled_text(
      [name] + verdict(driver, arrival, stay.leave_by(week, driver, arrival)),
      wraps: false,
    )
  }
}

fn title(week: Week, arrival: Minute) -> Text {
  rule = week.rules[arrival / minutes_per_slot]
  "Arriving {day_names[arrival / minutes_per_day]} {clock_text(arrival)}: {rule.heading()}"
}

fn verdict(driver: Driver, arrival: Minute, due: Deadline?) -> List<Run> {
  deadline = due else return [Run { text: "No need to leave", style: Style { color: :green } }]
  if deadline.minute == arrival {
    return [Run { text: "May not park", style: Style { color: :red } }]
  }

  reason = if stay.may_use(driver, deadline.rule) {
    "{deadline.rule.limit().label} limit is up"
  } else {
    "{deadline.rule.heading()} begins"
  }

  [
    Run { text: "Leave by {deadline_text(arrival, deadline)}".pad_end(22), style: bold },
    Run { text: " {duration_text(deadline.minute - arrival).pad_end(10)} " },
    Run { text: reason, style: dim },
  ]
}

// As on the sign, midnight is the end of the day that's named.
fn deadline_text(arrival: Minute, deadline: Deadline) -> Text {
  require deadline.minute > arrival

  day = (deadline.minute - 1) / minutes_per_day
  next = if day - arrival / minutes_per_day >= days_per_week { "next " } else { "" }
  time = if deadline.minute % minutes_per_day == 0 {
    "MIDNIGHT"
  } else {
    clock_text(deadline.minute)
  }

  "{next}{day_names[day % days_per_week]} {time}"
}

fn duration_text(minutes: Size) -> Text {
  parts = [(minutes / minutes_per_day, "d"), (minutes / 60 % 24, "h"), (minutes % 60, "m")]
  parts.filter(part => part.0 > 0).map(((count, unit)) => "{count}{unit}").join(" ")
}
