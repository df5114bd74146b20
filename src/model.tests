// A plain model of counts and labels. It remembers each run and energy that a person has been told
// about, whether or not there was an event there, where the service compares the ends of cuts. Only
// its counts are given the runs' events.

// The energies of the events in runs 1 to 3.
pub type Energy = Int where 0 <= it <= 80
pub type Run = List<Energy> where it.size <= 5
pub type Runs = [Run; 3]

pub type Analyst = ann | bo

pub fn Analyst.other(self) -> Analyst {
  if self is :ann { :bo } else { :ann }
}

pub type Edge = Int where 0 <= it <= 3

// A selection of a window of energies, on run 1 or 2, or on both of them and run 3.
pub data Window { start: Edge, width: Edge, on: Int } where 1 <= on <= 3

pub fn Window.low(self) -> Int { 10 + 10 * @start }

pub fn Window.high(self) -> Int { @low() + 10 + 10 * @width }

pub fn Window.runs(self) -> List<Int> {
  if @on == 3 { [1, 2, 3] } else { [@on] }
}

pub fn Window.count(self, hidden: Runs) -> Int {
  @runs().sum(run => hidden[run - 1].count(energy => @low() <= energy < @high()))
}

// The run and the energy of each event that it could select.
fn Window.possible_events(self) -> List<(Int, Int)> {
  var found = List<(Int, Int)>()
  for run in @runs() {
    for energy in @low()..@high() { found.push((run, energy)) }
  }

  found
}

pub data Plan { authors: List<Analyst>, window: Window, is_labeled: Bool = false }

pub type Memory { seen: Set<(Analyst, Int, Int)> = Set() }

pub fn Memory.new() -> Memory { Memory {} }

pub fn Memory.show(edit self, analyst: Analyst, window: Window) {
  for (run, energy) in window.possible_events() { @seen.add((analyst, run, energy)) }
}

pub fn Memory.compare(self, edit plan: Plan) {
  for (run, energy) in plan.window.possible_events() {
    if plan.authors.any(author => @seen.has((author, run, energy))) { plan.is_labeled = true }
  }
}

// The rest is for plans with regions. Bin i has the energies from 20 * i up to 20 * i + 20.
pub type Person = ann | bo | rae

// Bins open in the order of their ranks, and one whose rank is 0 isn't a region.
pub type Rank = Int where 0 <= it <= 3
pub data Design { by: Analyst, window: Window, ranks: [Rank; 4] } where ranks.any(rank => rank > 0)

// Each region's bin and step.
pub fn Design.regions(self) -> List<(Int, Int)> {
  [0, 1, 2, 3]
    .filter(bin => @ranks[bin] > 0)
    .map(
      bin => (
        bin,
        Int([1, 2, 3].count(rank => rank <= @ranks[bin] and @ranks.any(used => used == rank))),
      )
    )
}

fn Design.possible_events(self, is_step: fn(Int) -> Bool) -> List<(Int, Int)> {
  regions = @regions()
  @window.possible_events()
    .filter(((_, energy)) => regions.any(((bin, step)) => energy / 20 == bin and is_step(step)))
}

pub data Progress {
  design: Design,
  is_labeled: Bool = false,
  is_replaced: Bool = false,
  is_next_cleared: Bool = true,
  labels: List<Bool> = [],  // one for each open step
  on_record: Set<(Person, Int)> = Set(),
}

// These three return the reply's status, and its code if it's a refusal.
pub fn Progress.look(edit self, person: Person) -> Text {
  for step in 1..=@labels.size { @on_record.add((person, step)) }
  if @labels.is_empty() { "409 still_blind" } else { "200" }
}

pub fn Progress.clear_next(edit self) -> Text {
  if @is_replaced { return "409 superseded" }
  if @is_next_cleared or @is_finished() { return "409 wrong_stage" }
  for step in 1..=@labels.size {
    if not @on_record.has((:rae, step)) { return "403 not_looked" }
  }

  @is_next_cleared = true
  "200"
}

pub fn Progress.unblind(edit self, plans: [Progress]) -> Text {
  if @is_replaced { return "409 superseded" }
  if @is_finished() { return "409 wrong_stage" }
  if not @is_next_cleared { return "409 not_cleared" }
  author = Person.all[Int(@design.by)]
  unopened = @design.possible_events(step => step > @labels.size)
  for other in plans {
    seen = other.design.possible_events(step => other.on_record.has((author, step)))
    if seen.any(event => unopened.has(event)) { @is_labeled = true }
  }

  @labels.push(@is_labeled)
  @on_record.add((author, @labels.size))
  @is_next_cleared = false
  "201"
}

fn Progress.is_finished(self) -> Bool { @design.regions().all(((_, step)) => step <= @labels.size) }

// Each region's name, count and label, and each run's count.
pub data Reading { regions: List<(Text, Int, Bool)>, runs: List<Int> }

pub fn Progress.read(self, person: Person, hidden: Runs) -> Reading {
  runs = @design.window.runs()
  seen = @design.possible_events(step => @on_record.has((person, step)))
  counted = runs.map(run => hidden[run - 1].filter(energy => seen.has((run, energy))))
  regions = @design.regions().filter(((_, step)) => @on_record.has((person, step)))
  Reading {
    regions: regions.map(((bin, step)) => {
      (
        "{bin}",
        Int(counted.sum(energies => energies.count(energy => energy / 20 == bin))),
        @labels[step - 1],
      )
    }),
    runs: counted.map(energies => Int(energies.size)),
  }
}
