// Outages, derates and must-run hours, and what they leave a unit free to do in each hour.
part notice_rules

import ./units { Activity, Megawatts }

pub type Kind = out | max(Megawatts) | run(Megawatts?)

// `unit` is a position in the fleet. The hours `first` and `last` are both included.
pub data Notice { unit: Size, kind: Kind, first: Size, last: Size }

// All that the notices ask of one unit in one hour. `least` and `most` are for its output if it
// runs.
pub data Limit {
  is_out: Bool = false,
  must_run: Bool = false,
  least: Megawatts = 0,
  most: Megawatts = 1_000_000,
}

pub fn Limit.allows(self, activity: Activity) -> Bool {
  match activity {
    :off => not @must_run
    :warming => not @must_run and not @is_out
    :running(output) => not @is_out and @least <= output <= @most
  }
}

fn Limit.tightened(self, kind: Kind) -> Limit {
  match kind {
    :out => Limit { ..self, is_out: true }
    :max(megawatts) => Limit { ..self, most: min(@most, megawatts) }
    :run(megawatts) => Limit { ..self, must_run: true, least: max(@least, megawatts else 0) }
  }
}

pub type Notices {
  pub readonly list: List<Notice>,
  limits: List<List<Limit>>,  // by unit and then by hour, as far as any notice reaches
}
  claim every unit: Size, hour: Size {
    look_up(@limits, unit, hour) == limit_from(@list, unit, hour)
  }

pub fn Notices.of(list: [Notice]) -> Notices {
  claim result.list == list

  var limits = List<List<Limit>>()
  for notice in list { add_notice(edit limits, notice) }

  Notices { list, limits }
}

fn add_notice(edit limits: List<List<Limit>>, notice: Notice) {
  claim every unit: Size, hour: Size {
    before = look_up(old limits, unit, hour)
    look_up(limits, unit, hour)
      == if applies(notice, unit, hour) { before.tightened(notice.kind) } else { before }
  }

  limits.grow_to(notice.unit + 1, [])
  edit by_hour = limits[notice.unit]
  by_hour.grow_to(notice.last + 1, Limit {})
  spec grown = by_hour
  for hour in notice.first..notice.last + 1 {
    invariant by_hour.size == grown.size
    invariant every at, limit in by_hour {
      limit == if notice.first <= at < hour { grown[at].tightened(notice.kind) } else { grown[at] }
    }

    by_hour[hour] = by_hour[hour].tightened(notice.kind)
  }
}

fn look_up(limits: [List<Limit>], unit: Size, hour: Size) -> Limit {
  by_hour = limits.get(unit) else return Limit {}
  by_hour.get(hour) else Limit {}
}

pub fn Notices.limit(self, unit: Size, hour: Size) -> Limit {
  claim every activity: Activity {
    result.allows(activity) == keeps_notices_at(@list, unit, hour, activity)
  }

  claim is_lowest_max(result.most, 1_000_000, @list, unit, hour)

  look_up(@limits, unit, hour)
}

pub fn Notices.allow(self, unit: Size, schedule: [Activity]) -> Bool {
  claim result == keeps_notices(@list, unit, schedule)

  for hour, activity in schedule {
    if not @limit(unit, hour).allows(activity) { return false }
  }

  true
}
