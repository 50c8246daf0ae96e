// The sheet for the next shift.
import unicode
import ./excerpts { Excerpt }
import ./hours { Hour }
import ./money
import ./notices { Kind, Restriction }
import ./plans { Action, Aim, Cost, Plan, Station }
import ./solver/branching { Ending }
import ./units { Activity, Unit }

// `labels` has the name of each hour of the whole forecast.
pub fn render(excerpt: Excerpt, labels: [Text], lists_notices: Bool = false) -> Text {
  require labels.size == excerpt.whole.plan.station.demand.size

  (plan, end) = (excerpt.whole.plan, excerpt.end)
  all_hours = plan.hours_before(labels.size)
  shown = all_hours[..end]
  var sections: List<Text> = [
    "Hourly sheet, in MW\n" + hourly_table(plan, shown, labels),
    section("Orders", order_rows(plan, end, labels)),
  ]

  if lists_notices {
    sections.push(section("Notices", notice_rows(plan.station, labels)))
  }

  sections.push(section("Hours that aren't covered", hour_notes(shown, labels, shortfall_note)))
  later_rows = hour_notes(all_hours[end..], labels[end..], shortfall_note)
  if not later_rows.is_empty() {
    sections.push(section("Later hours that aren't covered", later_rows))
  }

  sections += [
    section("Hours with a surplus", hour_notes(shown, labels, surplus_note)),
    section("Hours that aren't secure", hour_notes(shown, labels, security_note)),
    cost_table(plan.cost_before(end)),
    verdicts(excerpt),
  ]

  sections.join("\n")
}

fn section(title: Str, rows: [List<Text>]) -> Text {
  if rows.is_empty() { "{title}: none\n" } else { "{title}\n" + unicode.format_table(rows, []) }
}

fn hourly_table(plan: Plan, shown: [Hour], labels: [Text]) -> Text {
  var header: List<Text> = ["Hour", "Demand"]
  header.append(plan.station.fleet.map(unit => unit.name))
  header.append(["Output", "Short", "Surplus", "Secure"])

  var alignments = List.filled(header.size, unicode.Align.right), rows: List<List<Text>> = [header]
  alignments[0] = :left
  for at, hour in shown {
    balance = hour.balance
    var row: List<Text> = [labels[at], "{balance.demand}"]
    for unit, activity in plan.activities(at) {
      row.push(activity_text(activity, plan.station.notices.restriction(unit, at)))
    }

    row.append(["{balance.output}", "{balance.shortfall}", "{balance.surplus}"])
    row.push(if hour.is_secure { "yes" } else { "NO" })
    rows.push(row)
  }

  unicode.format_table(rows, alignments)
}

fn activity_text(activity: Activity, restriction: Restriction) -> Text {
  match activity {
    :off => if restriction.is_out { "out" } else { "-" }
    :warming => "warm"
    :running(output) => "{output}"
  }
}

fn order_rows(plan: Plan, end: Size, labels: [Text]) -> List<List<Text>> {
  var by_hour = List.filled(end, List<List<Text>>())
  for at, unit in plan.station.fleet {
    for order in plan.orders_before(at, end) {
      by_hour[order.hour].push([labels[order.hour], unit.name, action_text(unit, order.action)])
    }
  }

  by_hour.flat_map(rows => rows)
}

fn action_text(unit: Unit, action: Action) -> Text {
  :start(heat) = action else return "stop"
  warm_up = unit.start(heat).warm_up
  "{heat.name} start, " + if warm_up == 0 { "on at once" } else { "on in {warm_up} h" }
}

fn notice_rows(station: Station, labels: [Text]) -> List<List<Text>> {
  var rows = List<List<Text>>()
  for notice in station.notices.list {
    hours_text = "{labels[notice.first]} to {labels[notice.last]}"
    rows.push([station.fleet[notice.unit].name, hours_text, kind_text(notice.kind)])
  }

  rows
}

fn kind_text(kind: Kind) -> Text {
  match kind {
    :out => "out"
    :max(megawatts) => "at most {megawatts} MW"
    :run(none) => "must run"
    :run(some(megawatts)) => "must run at {megawatts} MW or more"
  }
}

fn hour_notes(stretch: [Hour], labels: [Text], note: fn(Hour) -> Text?) -> List<List<Text>> {
  var rows = List<List<Text>>()
  for at, hour in stretch {
    if note(hour) is some(text) { rows.push([labels[at], text]) }
  }

  rows
}

fn shortfall_note(hour: Hour) -> Text? {
  if hour.balance.shortfall > 0 { "{hour.balance.shortfall} MW short" } else { none }
}

fn surplus_note(hour: Hour) -> Text? {
  if hour.balance.surplus > 0 { "{hour.balance.surplus} MW over demand" } else { none }
}

fn security_note(hour: Hour) -> Text? {
  if hour.is_secure { return none }
  if hour.trip.missing_reserve() == 0 { return "demand isn't met" }
  "a trip could lose {hour.trip.lost} MW, and the other units can add {hour.trip.cover}"
}

fn cost_table(cost: Cost) -> Text {
  rows: List<List<Text>> = [
    ["Fuel for output", money.with_commas(cost.energy)],
    ["Hours of running", money.with_commas(cost.running)],
    ["Starts", money.with_commas(cost.starts)],
    ["Total cost", money.with_commas(cost.total())],
  ]

  unicode.format_table(rows, [:left, :right])
}

table noun(aim: Aim) -> Str {
  :shortfall       => "shortfall"
  :surplus         => "surplus"
  :missing_reserve => "missing reserve"
  :cost            => "cost"
}

table proviso(aim: Aim) -> Str {
  :shortfall       => ""
  :surplus         => " without more shortfall"
  :missing_reserve => " without more shortfall or surplus"
  :cost            => " without more shortfall, surplus or missing reserve"
}

// Says how much better a plan could be, on each aim that isn't fully met.
fn verdicts(excerpt: Excerpt) -> Text {
  var text = ""
  for aim in excerpts.megawatt_aims {
    if excerpt.amount(aim) > 0 { text.add(megawatt_verdict(excerpt, aim) + "\n") }
  }

  if excerpt.whole.plan.amount(:cost) > 0 { text.add(cost_verdict(excerpt) + "\n") }
  text
}

fn megawatt_verdict(excerpt: Excerpt, aim: Aim) -> Text {
  subject = "The {noun(aim)} of {amount_text(aim, excerpt.amount(aim))}"
  if excerpt.is_settled(aim) { return "{subject} is unavoidable{proviso(aim)}." }
  ending = excerpt.ending(aim)
  advice = if excerpt.whole.is_settled(aim) { only_moved } else { effort_advice(ending) }
  "{subject} {might_be_cut(aim, ending.bound)}{advice}"
}

fn cost_verdict(excerpt: Excerpt) -> Text {
  (whole, hour_count) = (excerpt.whole, excerpt.whole.plan.station.demand.size)
  subject = "The {noun(:cost)} of {money.with_commas(whole.plan.amount(:cost))}"
    + if excerpt.end < hour_count { " for all {hour_count} hours" } else { "" }
  if whole.is_settled(:cost) {
    return "{subject} is within 0.01% of the least possible{proviso(:cost)}."
  }

  ending = excerpt.ending(:cost)
  "{subject} {might_be_cut(:cost, ending.bound)}{effort_advice(ending)}"
}

fn effort_advice(ending: Ending) -> Str {
  if ending.is_finished { "" } else { " A higher --effort searches longer." }
}

const only_moved = " Any cut would add as much or more to the later hours."

fn might_be_cut(aim: Aim, bound: Int) -> Text {
  "might be cut, but not below {amount_text(aim, bound)}{proviso(aim)}."
}

fn amount_text(aim: Aim, amount: Int) -> Text {
  if aim is :cost { money.with_commas(amount) } else { "{amount.with_commas()} MWh" }
}
