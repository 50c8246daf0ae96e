// Outages, derates and must-run hours, and what they leave a unit free to do in each hour.
part notice_rules

import ./units { Activity, Megawatts }

pub type Kind = out | max(Megawatts) | run(Megawatts?)

// `unit` is a position in the fleet. The hours `first` and `last` are both included.
pub data Notice { unit: Size, kind: Kind, first: Size, last: Size }

// All that the notices ask of one unit in one hour. `least` and `most` are for its output if it
// runs.
pub data Restriction {
  is_out: Bool = false,
  must_run: Bool = false,
  least: Megawatts = 0,
  most: Megawatts = 1_000_000,
}

pub fn Restriction.allows(self, activity: Activity) -> Bool {
  match activity {
    :off => not @must_run
    :warming => not @must_run and not @is_out
    :running(output) => not @is_out and @least <= output <= @most
  }
}

fn Restriction.tightened(self, kind: Kind) -> Restriction {
  match kind {
    :out => Restriction { ..self, is_out: true }
    :max(megawatts) => Restriction { ..self, most: min(@most, megawatts) }
    :run(megawatts) => Restriction { ..self, must_run: true, least: max(@least, megawatts else 0) }
  }
}

pub type Notices {
  pub readonly list: List<Notice>,
  restrictions: List<List<Restriction>>,  // by unit and then by hour, as far as any notice reaches
}
  claim every unit: Size, hour: Size {
    look_up(@restrictions, unit, hour) == restriction_from(@list, unit, hour)
  }

pub fn Notices.of(list: [Notice]) -> Notices {
  claim result.list == list

  var restrictions = List<List<Restriction>>()
  for notice in list { add_notice(edit restrictions, notice) }

  Notices { list, restrictions }
}

fn add_notice(edit restrictions: List<List<Restriction>>, notice: Notice) {
  claim every unit: Size, hour: Size {
    before = look_up(old restrictions, unit, hour)
    look_up(restrictions, unit, hour)
      == if applies(notice, unit, hour) { before.tightened(notice.kind) } else { before }
  }

  restrictions.grow_to(notice.unit + 1, [])
  edit by_hour = restrictions[notice.unit]
  by_hour.grow_to(notice.last + 1, Restriction {})
  spec grown = by_hour
  for hour in notice.first..notice.last + 1 {
    invariant by_hour.size == grown.size
    invariant every at, restriction in by_hour {
      restriction
        == if notice.first <= at < hour { grown[at].tightened(notice.kind) } else { grown[at] }
    }

    by_hour[hour] = by_hour[hour].tightened(notice.kind)
  }
}

fn look_up(restrictions: [List<Restriction>], unit: Size, hour: Size) -> Restriction {
  by_hour = restrictions.get(unit) else return Restriction {}
  by_hour.get(hour) else Restriction {}
}

pub fn Notices.restriction(self, unit: Size, hour: Size) -> Restriction {
  claim every activity: Activity {
    result.allows(activity) == keeps_notices_at(@list, unit, hour, activity)
  }

  claim is_lowest_max(result.most, 1_000_000, @list, unit, hour)

  look_up(@restrictions, unit, hour)
}

pub fn Notices.allow(self, unit: Size, schedule: [Activity]) -> Bool {
  claim result == keeps_notices(@list, unit, schedule)

  for hour, activity in schedule {
    if not @restriction(unit, hour).allows(activity) { return false }
  }

  true
}
