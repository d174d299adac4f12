// Puts the model's worlds and answers in the library's terms.
import ../clock { Span }
import ../crew { Crew, Worked }
import ../hours { Period }
import ../route { Length, Mooring, Place, Route, Section }
import ../samples
import ./rules { Closure, Limits, Obstacle, Part, Shift, World, closed_for_good }

pub fn times_of(shift: Shift) -> Text {
  [shift.from, shift.until]
    .map(time => "{(time / 60).zero_pad(2)}:{(time % 60).zero_pad(2)}")
    .join("-")
}

pub fn hours_line(shift: Shift) -> Text {
  names = ["mon", "tue", "wed", "thu", "fri", "sat", "sun"]
  "{shift.weekdays.map(day => names[day]).join(",")} {times_of(shift)}"
}

fn dated(closures: [Closure]) -> List<Span> {
  closures.filter_map(each => Span { from: each.from, until: try each.until })
}

fn place_of(part: Part, name: Str) -> Place {
  match part {
    :berth(metres, Limits { overnight, max_stay, closures }) => :mooring(Mooring {
      name,
      max_length: Length.units(metres * 100),
      overnight,
      max_stay,
      closures: dated(closures),
      closed_from: closed_for_good(closures),
    })
    :obstacle(Obstacle { kind, minutes, shifts, closures }) => {
      lines = if kind is :reach { ["00:00-24:00"] } else { shifts.map(shift => hours_line(shift)) }
      :section(Section {
        kind: route.Kind.from_name(kind.name) else panic("the library has that kind"),
        name,
        minutes,
        hours: samples.weekly(lines.map(line => line[..])),
        closures: dated(closures),
        closed_from: closed_for_good(closures),
      })
    }
  }
}

// Each place between the ends is named by its position.
pub fn route_of(world: World) -> Route {
  whole = samples.through(
    List.filled_by(world.parts.size - 2, at => place_of(world.parts[at + 1], "{at + 1}"))
  )
  if world.here == 0 { return whole }
  whole.starting_at("{world.here}") catch _ { panic("one berth has that name") }
}

pub fn crew_of(world: World) -> Crew {
  day: Period = hours.parse_period(times_of(world.crew_shift)) else panic("that's a period")
  Crew {
    daily_limit: world.limit,
    day,
    worked: Worked { minutes: world.worked, as_of: world.ready },
  }
}

pub fn windows_of(world: World, days: Int) -> List<List<Span>> {
  world.windows(days)
    .map(windows => windows.map(each => Span { from: each.from, until: each.until }))
}
