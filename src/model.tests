// A plain model of counts and labels. It remembers each run and energy that a person has been told
// about, whether or not there was an event there, where the service compares the ends of cuts. Only
// its counts are given the runs' events.

// The energies of the events in runs 1 to 3.
pub type Energy = Int where 0 <= it <= 80
pub type Run = List<Energy> where it.size <= 5
pub type Runs = [Run; 3]

pub type Analyst = ann | bo

pub fn Analyst.other(self) -> Analyst {
  if self is :ann { :bo } else { :ann }
}

pub type Edge = Int where 0 <= it <= 3

// A selection of a window of energies, on run 1 or 2, or on both of them and run 3.
pub data Window { start: Edge, width: Edge, on: Int } where 1 <= on <= 3

pub fn Window.low(self) -> Int { 10 + 10 * @start }

pub fn Window.high(self) -> Int { @low() + 10 + 10 * @width }

pub fn Window.runs(self) -> List<Int> {
  if @on == 3 { [1, 2, 3] } else { [@on] }
}

pub fn Window.count(self, hidden: Runs) -> Int {
  @runs().sum(run => hidden[run - 1].count(energy => @low() <= energy < @high()))
}

// The run and the energy of each event that it could select.
fn Window.possible_events(self) -> List<(Int, Int)> {
  var found = List<(Int, Int)>()
  for run in @runs() {
    for energy in @low()..@high() { found.push((run, energy)) }
  }

  found
}

pub data Plan { authors: List<Analyst>, window: Window, is_labeled: Bool = false }

pub type Memory { seen: Set<(Analyst, Int, Int)> = Set() }

pub fn Memory.new() -> Memory { Memory {} }

pub fn Memory.show(edit self, analyst: Analyst, window: Window) {
  for (run, energy) in window.possible_events() { @seen.add((analyst, run, energy)) }
}

pub fn Memory.compare(self, edit plan: Plan) {
  for (run, energy) in plan.window.possible_events() {
    if plan.authors.any(author => @seen.has((author, run, energy))) { plan.is_labeled = true }
  }
}
