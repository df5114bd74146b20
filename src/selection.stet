// Events, and the selections that pick among them.
import json { Json }

// Exact, so that an event on the edge of a cut falls on the same side every time.
pub type Value = Decimal(4)
pub type Amount = Value where it >= 0
pub type Zenith = Value where 0 <= it <= 180
pub type Score = Value where 0 <= it <= 1

pub data Event is Json {
  energy_gev: Amount,
  zenith_deg: Zenith,
  charge_pe: Amount,   // the light that the sensors saw, in photoelectrons
  track_score: Score,  // how much it looks like a muon's track
}

pub type Events = List<Event> where it.size <= 10_000

// Room for the longest list of events, even if it's indented.
pub const max_upload_bytes = 4_000_000

// The range that one of an event's values has to be in. A missing end is open.
pub data Cut is Json { at_least: Value? = none, below: Value? = none }
  where is_ordered(at_least, below), "at_least has to be less than below"

fn is_ordered(at_least: Value?, below: Value?) -> Bool {
  not (at_least is some(low) and below is some(high) and low >= high)
}

fn Cut.passes(self, value: Value) -> Bool {
  is_under = @at_least is some(low) and value < low
  is_over = @below is some(high) and value >= high
  not (is_under | is_over)
}

// The lowest value that isn't negative, and isn't under either cut.
fn Cut.common_start(self, other: Cut) -> Amount {
  max(max(@at_least else 0, other.at_least else 0), 0)
}

fn Cut.narrowed(self, other: Cut) -> Cut {
  claim every value: Amount {
    is_within(value, result) == (is_within(value, self) and is_within(value, other))
  }

  low = @common_start(other)
  first_end = @below else other.below else return Cut { at_least: low }
  high = min(first_end, other.below else first_end)

  // A cut's ends can't cross, but no event has a value below 0.
  if low < high { Cut { at_least: low, below: high } } else { Cut { below: 0 } }
}

pub data Selection is Json {
  energy_gev: Cut = Cut {},
  zenith_deg: Cut = Cut {},
  charge_pe: Cut = Cut {},
  track_score: Cut = Cut {},
}

pub fn Selection.selects(self, event: Event) -> Bool {
  claim result == meets_every_cut(event, self)

  // Stopping at the first cut to fail is slower, by a time that hangs on the events.
  @energy_gev.passes(event.energy_gev)
    & @zenith_deg.passes(event.zenith_deg)
    & @charge_pe.passes(event.charge_pe)
    & @track_score.passes(event.track_score)
}

pub fn Selection.count_in(self, events: [Event]) -> Size {
  claim result == events.count(event => meets_every_cut(event, self))

  events.count(event => @selects(event))
}

// The selection of the events that pass both.
pub fn Selection.narrowed(self, other: Selection) -> Selection {
  claim every event: Event {
    meets_every_cut(event, result)
      == (meets_every_cut(event, self) and meets_every_cut(event, other))
  }

  Selection {
    energy_gev: @energy_gev.narrowed(other.energy_gev),
    zenith_deg: @zenith_deg.narrowed(other.zenith_deg),
    charge_pe: @charge_pe.narrowed(other.charge_pe),
    track_score: @track_score.narrowed(other.track_score),
  }
}

// Whether some valid event would pass both. If any would, so would the one with the lowest values
// that both allow, so that's the only one to try.
pub fn Selection.overlaps(self, other: Selection) -> Bool {
  claim result == any event: Event {
    meets_every_cut(event, self) and meets_every_cut(event, other)
  }

  lowest = Event {
    energy_gev: @energy_gev.common_start(other.energy_gev),
    zenith_deg: Zenith.of(@zenith_deg.common_start(other.zenith_deg)) else return false,
    charge_pe: @charge_pe.common_start(other.charge_pe),
    track_score: Score.of(@track_score.common_start(other.track_score)) else return false,
  }

  @selects(lowest) and other.selects(lowest)
}

// What a selection means, for claims. It shares no code with `selects`.
pub spec fn meets_every_cut(event: Event, selection: Selection) -> Bool {
  is_within(event.energy_gev, selection.energy_gev)
    and is_within(event.zenith_deg, selection.zenith_deg)
    and is_within(event.charge_pe, selection.charge_pe)
    and is_within(event.track_score, selection.track_score)
}

spec fn is_within(value: Value, cut: Cut) -> Bool {
  (cut.at_least else value) <= value and (if cut.below is some(high) { value < high } else { true })
}
