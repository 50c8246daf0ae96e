// Units for the tests to share.
import ./units { Activity, Start, Unit }

// A unit that's off, and that nothing but its maximum holds back.
pub fn nimble() -> Unit {
  Unit {
    name: "Nimble",
    min_output: 0,
    max_output: 100,
    ramp: 100,
    min_on: 0,
    min_off: 0,
    energy_cost: 1000,
    running_cost: 0,
    hot_start: Start { cost: 0, warm_up: 0 },
    cold_start: Start { cost: 0, warm_up: 0 },
    cold_after: 0,
    state: :off(10),
  }
}

// Reads a schedule such as "- w 50", which is off, warming and then running at 50 MW.
pub fn schedule(text: Str) -> List<Activity> { text.words().map(word => activity(word)) }

fn activity(word: Str) -> Activity {
  if word == "-" { return :off }
  if word == "w" { return :warming }
  :running(word.to_int() else panic("not an output"))
}
