// Outages, derates and must-run hours, and what they leave a unit free to do in each hour.
import ./units { Activity, Megawatts }

pub type Kind = out | max(Megawatts) | run(Megawatts?)

// `unit` is a position in the fleet. The hours `first` and `last` are both included.
pub data Notice { unit: Size, kind: Kind, first: Size, last: Size }

// All that the notices ask of one unit in one hour. `least` and `most` are for its output if it
// runs.
pub data Limit {
  is_out: Bool = false,
  must_run: Bool = false,
  least: Megawatts = 0,
  most: Megawatts = 1_000_000,
}

pub fn Limit.allows(self, activity: Activity) -> Bool {
  match activity {
    :off => not @must_run
    :warming => not @must_run and not @is_out
    :running(output) => not @is_out and @least <= output <= @most
  }
}

fn Limit.tighten(edit self, kind: Kind) {
  match kind {
    :out => @is_out = true
    :max(megawatts) => @most = min(@most, megawatts)
    :run(megawatts) => (@must_run, @least) = (true, max(@least, megawatts else 0))
  }
}

pub type Notices {
  pub readonly list: List<Notice> = [],
  limits: List<List<Limit>> = [],  // by unit and then by hour, as far as any notice reaches
}

pub fn Notices.of(list: [Notice]) -> Notices {
  var limits = List<List<Limit>>()
  for notice in list {
    limits.grow_to(notice.unit + 1, [])
    edit by_hour = limits[notice.unit]
    by_hour.grow_to(notice.last + 1, Limit {})
    for hour in notice.first..notice.last + 1 { by_hour[hour].tighten(notice.kind) }
  }

  Notices { list, limits }
}

pub fn Notices.limit(self, unit: Size, hour: Size) -> Limit {
  by_hour = @limits.get(unit) else return Limit {}
  by_hour.get(hour) else Limit {}
}

pub fn Notices.allow(self, unit: Size, schedule: [Activity]) -> Bool {
  for hour, activity in schedule {
    if not @limit(unit, hour).allows(activity) { return false }
  }

  true
}
