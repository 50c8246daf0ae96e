// Compares the sheet's closing lines with other plans, and with the known best for hundreds of
// megawatts over a whole day.
import ./excerpts { Excerpt }
import ./exhaustive { Cut }
import ./known_best
import ./plans { Aim, Plan, Station }
import ./samples { ample, day_station, narrow_station, odd_station, random_plan, with_notices }
import ./search { Finding }
import ./sheet
import ./units

// What the sheet says of an aim. It has no line for one that's fully met.
type Verdict = unsaid | unavoidable | within_tolerance | not_below(Int)

fn in_words(aim: Aim) -> Text { aim.name.replace("_", " ") }

fn line_about(text: Str, aim: Aim) -> Str? {
  text.lines().first_where(line => line.starts_with("The {in_words(aim)} of "))
}

fn read_verdict(text: Str, aim: Aim) -> Verdict {
  line = line_about(text, aim) else return :unsaid
  if line.contains(" is unavoidable") { return :unavoidable }
  if line.contains(" is within 0.01% ") { return :within_tolerance }

  // Without its point, a cost is in cents.
  rest = line.cut_text(" not below ").1 else panic("no verdict")
  :not_below(rest.cut(' ').0.replace(",", "").replace(".", "").to_int() else panic("no figure"))
}

// `least` is an amount that some other plan has.
fn expect_true(verdict: Verdict, amount: Int, least: Int) {
  match verdict {
    :unsaid => expect amount == 0
    :unavoidable => expect amount <= least
    :within_tolerance => expect (amount - least) * 10_000 <= least
    :not_below(bound) => expect bound <= least
  }
}

fn sheet_until(finding: Finding, end: Size, work: Int) -> Text {
  sheet.render(Excerpt.of(finding, end, work), finding.plan.station.demand.map(_ => ""))
}

fn sheet_of(finding: Finding) -> Text { sheet_until(finding, finding.plan.station.demand.size, 0) }

fn expect_true_verdicts(finding: Finding, best: [Int]) {
  text = sheet_of(finding)
  score = finding.plan.score()
  expect best <= score[..]
  for aim in Aim.all {
    (amount, least) = (score[Int(aim)], best[Int(aim)])
    expect finding.ending(aim).bound <= least
    expect_true(read_verdict(text, aim), amount, least)

    // The later verdicts are only about plans that have no more of this aim.
    if amount < least { return }
  }
}

// With so little work the first search is cut short, and regions are searched after it.
const small_amounts_of_work = [0, 1_000_000, 10_000_000, 50_000_000]

fn expect_true_if_cut_short(station: Station) {
  best = known_best.best_score(station)
  for work in small_amounts_of_work { expect_true_verdicts(search.best_plan(station, work), best) }
}

test "a search that's cut short tells the truth of a slow unit and two fast ones" {
  set_time_limit(300s)
  expect_true_if_cut_short(day_station(each(0..8), 1, 2))
}

test "a search that's cut short tells the truth of two slow units and a fast one" {
  set_time_limit(300s)
  expect_true_if_cut_short(day_station(each(0..4), 2, 1))
}

test "a search that's cut short tells the truth of five fast units" {
  set_time_limit(300s)
  expect_true_if_cut_short(day_station(each(0..6), 0, 5))
}

fn expect_settled_truly(station: Station) {
  finding = search.best_plan(station, ample)
  expect Aim.all.all(aim => finding.is_settled(aim))
  expect_true_verdicts(finding, known_best.best_score(station))
}

// These are stations that the search settles quickly. Many of their size take far longer.
test "a day's shortfall, surplus and missing reserve are the least there are" {
  set_time_limit(300s)
  (seed, slow_count, fast_count) =
    each((0, 1, 2), (15, 1, 2), (16, 1, 2), (3, 2, 1), (15, 2, 1), (23, 0, 5))
  expect_settled_truly(day_station(seed, slow_count, fast_count))
}

// Here many plans are within a few hundredths of a percent of the best, so the tolerance matters.
fn near_tie(seed: Int) -> Station {
  var station = day_station(seed, 1, 2)
  for edit unit in station.fleet {
    unit.energy_cost = 4000 + unit.energy_cost % 10
    unit.running_cost /= 100
    unit.hot_start.cost /= 100
    unit.cold_start.cost /= 100
  }

  station
}

test "a cost that isn't the least, but is called within 0.01% of it, is" {
  set_time_limit(300s)
  expect_settled_truly(near_tie(each(0, 5, 15, 21, 25)))
}

test "the verdicts are true on any day, after any amount of work" (seed: u32, effort: u8) {
  set_time_limit(300s)
  station = if seed % 2 == 0 { day_station(seed, 1, 2) } else { near_tie(seed) }
  finding = search.best_plan(station, Int(effort) * 200_000)
  expect_true_verdicts(finding, known_best.best_score(station))
}

test "the verdicts are true of the plans that keep the notices" (seed: u32, effort: u8) {
  set_time_limit(300s)
  station = with_notices(day_station(seed, 1, 2), 6, seed)
  finding = search.best_plan(station, Int(effort) * 200_000)
  expect_true_verdicts(finding, known_best.best_score(station))
}

test "the verdicts on a day's first hours are true of those hours" (seed: u32, effort: u8) {
  set_time_limit(300s)
  station = with_notices(day_station(seed, 1, 2), seed % 4, seed)
  (end, work) = (1 + seed % 23, Int(effort) * 200_000)
  finding = search.best_plan(station, work)
  text = sheet_until(finding, end, work)
  for aim in excerpts.megawatt_aims {
    best = known_best.best_score(station, Cut { aim, end })

    // A verdict is only about plans that have no more of the earlier aims.
    if Aim.all[..Int(aim)].any(other => best[Int(other)] > finding.plan.amount(other)) { return }
    expect_true(read_verdict(text, aim), finding.plan.amount_before(aim, end), best[Int(aim)])
  }
}

// The aims that a line says there's to be no more of.
fn held_by(line: Str) -> List<Aim> {
  conditions = line.cut_text(" without more ").1 else ""
  Aim.all.filter(other => conditions.contains(in_words(other)))
}

// `rivals` has the scores of other plans for the same station.
fn expect_true_as_worded(finding: Finding, rivals: [List<Int>]) {
  (text, score) = (sheet_of(finding), finding.plan.score())
  for aim in Aim.all {
    line = line_about(text, aim) else continue
    held = held_by(line)
    for rival in rivals {
      if held.any(other => rival[Int(other)] > score[Int(other)]) { continue }
      expect_true(read_verdict(text, aim), score[Int(aim)], rival[Int(aim)])
    }
  }
}

test "a verdict is true of any plan that meets its own conditions" (seed: u32, work: u16) {
  set_time_limit(120s)
  station = odd_station(seed, 2, 3)
  rivals = List.filled_by(100, at => random_plan(station, at).score())
  expect_true_as_worded(search.best_plan(station, work), rivals)
}

// Any plan is a rival here, however much it has of the same aim in the later hours.
test "a verdict on the first hours is true of any plan that meets its conditions" (seed: u32) {
  set_time_limit(120s)
  (station, end) = (odd_station(seed, 2, 4), 1 + seed % 3)
  finding = search.best_plan(station, ample)
  (plan, text) = (finding.plan, sheet_until(finding, end, ample))
  for rival in List.filled_by(100, at => random_plan(station, at)) {
    for aim in excerpts.megawatt_aims {
      line = line_about(text, aim) else continue
      if held_by(line).any(other => rival.amount(other) > plan.amount(other)) { continue }
      (amount, least) = (plan.amount_before(aim, end), rival.amount_before(aim, end))
      expect_true(read_verdict(text, aim), amount, least)
      if line.ends_with("as much or more to the later hours.") {
        expect rival.amount(aim) >= plan.amount(aim)
      }
    }
  }
}

// No best is known for so many slow units. But the order of the units changes the search's path.
test "two searches of a station of eight units don't contradict each other" {
  set_time_limit(300s)
  station = day_station(each(0..6), 6, 2)
  brief = search.best_plan(station, 30_000_000)
  longer = search.best_plan(Station { ..station, fleet: station.fleet.reversed() }, 300_000_000)
  expect_true_as_worded(brief, [longer.plan.score()])
  expect_true_as_worded(longer, [brief.plan.score()])
}

test "a demand that some plan for eight units meets exactly is met exactly" {
  set_time_limit(300s)
  seed = each(0..6)
  plan = random_plan(day_station(seed, 6, 2), seed)
  demand =
    plan.hours_before(24).map(hour => units.Megawatts(hour.balance.output + hour.balance.surplus))
  known =
    Plan.of(Station { ..plan.station, demand }, plan.schedules) else panic("the units are the same")
  finding = search.best_plan(known.station, 300_000_000)
  expect finding.plan.score()[..2] == [0, 0]
  expect_true_as_worded(finding, [known.score()])
}

// About one of these stations in sixty is left with a gap, so the test tries many.
test "a higher effort is never advised after a search that had no limit" {
  set_time_limit(300s)
  var gap_count = 0
  for seed in 0..900 {
    finding = search.best_plan(narrow_station(seed), Int.max_value())
    if Aim.all.all(aim => finding.is_settled(aim)) { continue }
    gap_count += 1
    for end in 1..=8 {
      expect not sheet_until(finding, end, Int.max_value()).contains("--effort")
    }
  }

  expect gap_count > 0
}

// With enough work, every aim of so small a station is settled.
test "a higher effort is always advised where it would close a gap" (seed: u32, work: u16) {
  set_time_limit(120s)
  finding = search.best_plan(odd_station(seed, 2, 5), work)
  text = sheet_until(finding, 1 + seed % 5, work)
  for aim in Aim.all {
    line = line_about(text, aim) else continue
    is_open = line.contains("might be cut") and not finding.is_settled(aim)
    expect line.ends_with(" A higher --effort searches longer.") == is_open
  }
}
