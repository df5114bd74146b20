// A plain model of counts and labels, written from the spec. It remembers each event that a person
// has seen by its run and its position, where the service keeps the counted events themselves.

// The energies of the events in runs 1 to 3, as `scenes.open_lab` loads them.
const runs: List<List<Int>> = [[10, 20, 30], [20, 40], [20]]

pub type Analyst = ann | bo
pub type Edge = Int where 0 <= it <= 3

// A selection of a window of energies, on run 1 or 2, or on both of them and run 3.
pub data Window { start: Edge, width: Edge, on: Int } where 1 <= on <= 3

pub fn Window.low(self) -> Int { 10 + 10 * @start }

pub fn Window.high(self) -> Int { @low() + 10 + 10 * @width }

pub fn Window.runs(self) -> List<Int> {
  if @on == 3 { [1, 2, 3] } else { [@on] }
}

pub fn Window.events(self) -> List<(Int, Int)> {
  var found = List<(Int, Int)>()
  for run in @runs() {
    for position, energy in runs[run - 1] {
      if @low() <= energy < @high() { found.push((run, position)) }
    }
  }

  found
}

pub data Plan { authors: List<Analyst>, window: Window, is_labeled: Bool = false }

pub type Memory { seen: Set<(Analyst, Int, Int)> = Set() }

pub fn Memory.new() -> Memory { Memory {} }

pub fn Memory.show(edit self, analyst: Analyst, window: Window) {
  for (run, position) in window.events() { @seen.add((analyst, run, position)) }
}

pub fn Memory.compare(self, edit plan: Plan) {
  for (run, position) in plan.window.events() {
    if plan.authors.any(author => @seen.has((author, run, position))) { plan.is_labeled = true }
  }
}
