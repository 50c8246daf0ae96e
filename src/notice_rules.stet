// What it means to keep a notice, for the proofs. It's read off the list of notices, as someone
// who's checking the sheet would, and uses none of the code that sums them up.
part of notices

pub spec fn keeps_notices(list: [Notice], unit: Int, schedule: [Activity]) -> Bool {
  every hour in 0..schedule.size { keeps_notices_at(list, unit, hour, schedule[hour]) }
}

pub spec fn keeps_notices_at(list: [Notice], unit: Int, hour: Int, activity: Activity) -> Bool {
  every notice in list {
    if applies(notice, unit, hour) { keeps(notice.kind, activity) }
  }
}

pub spec fn applies(notice: Notice, unit: Int, hour: Int) -> Bool {
  notice.unit == unit and notice.first <= hour <= notice.last
}

spec fn keeps(kind: Kind, activity: Activity) -> Bool {
  match kind {
    :out => activity is :off
    :max(most) => if activity is :running(output) { output <= most } else { true }
    :run(least) => activity is :running(output) and output >= (least else 0)
  }
}

// `most` is the lowest of `own` and each max that the unit has in that hour.
pub spec fn is_lowest_max(most: Int, own: Int, list: [Notice], unit: Int, hour: Int) -> Bool {
  most <= own
    and every notice in list {
      if applies(notice, unit, hour) and notice.kind is :max(megawatts) { most <= megawatts }
    }
    and (most == own or any notice in list {
      applies(notice, unit, hour) and notice.kind is :max(megawatts) and most == megawatts
    })
}

// The restriction that these notices come to, when they're applied one after another.
spec fn restriction_from(list: [Notice], unit: Int, hour: Int) -> Restriction {
  claim every activity: Activity {
    result.allows(activity) == keeps_notices_at(list, unit, hour, activity)
  }

  claim is_lowest_max(result.most, 1_000_000, list, unit, hour)

  last = list.last() else return Restriction {}
  earlier = restriction_from(list[..list.size - 1], unit, hour)
  if applies(last, unit, hour) { earlier.tightened(last.kind) } else { earlier }
}
