// Named regions, which divide a selection into parts that are opened in steps.
import error
import json { Json }
import ./selection { Event, meets_every_cut, Selection }

pub const max_regions = 20

pub type RegionName = Text where 1 <= it.size <= 60
pub type StepNumber = Int where 1 <= it <= max_regions

pub data Region is Json { name: RegionName, step: StepNumber, selection: Selection }

pub type Regions = List<Region> where 1 <= it.size <= max_regions

// What a region means, for claims. `outer` is the selection of its version or trial.
pub spec fn Region.holds(self, event: Event, outer: Selection) -> Bool {
  meets_every_cut(event, outer) and meets_every_cut(event, @selection)
}

// How many of these events the opening of `step` counts for this region.
pub spec fn Region.count(self, events: [Event], outer: Selection, step: Int) -> Int {
  events.count(event => @step == step and @holds(event, outer))
}

spec fn are_named_apart(regions: [Region]) -> Bool {
  every j in 0..regions.size {
    every i in 0..j { regions[i].name != regions[j].name }
  }
}

spec fn skip_no_step(regions: [Region]) -> Bool {
  every region in regions {
    region.step == 1 or any earlier in regions { earlier.step == region.step - 1 }
  }
}

pub spec fn share_no_event(regions: [Region], outer: Selection) -> Bool {
  every j in 0..regions.size {
    every i in 0..j {
      every event: Event {
        not (regions[i].holds(event, outer) and regions[j].holds(event, outer))
      }
    }
  }
}

// Returns the regions that a request sent, if any, or refuses them.
pub fn checked(sent: Regions?, outer: Selection) -> List<Region> {
  claim if sent is none { succeeds and result.is_empty() }
  claim if sent is some(regions) {
    succeeds
      == (are_named_apart(regions) and skip_no_step(regions) and share_no_event(regions, outer))
  }

  claim if succeeds and sent is some(regions) { result == regions }

  regions = sent else return []
  if any_two(regions, (one, other) => one.name == other.name) {
    fail error.bad_request("two regions have the same name")
  }

  if regions.any(one => one.step > 1 and not regions.any(other => other.step == one.step - 1)) {
    fail error.bad_request("steps have to be numbered from 1, with none skipped")
  }

  if not are_apart(regions, outer) { fail error.bad_request("an event could be in two regions") }

  regions
}

pub fn are_apart(regions: [Region], outer: Selection) -> Bool {
  claim result == share_no_event(regions, outer)

  not any_two(regions, (one, other) => outer.narrowed(one.selection).overlaps(other.selection))
}

fn any_two(regions: [Region], clash: fn(Region, Region) -> Bool) -> Bool {
  any j in 0..regions.size {
    any i in 0..j { clash(regions[i], regions[j]) }
  }
}

pub spec fn any_holds(regions: [Region], event: Event, outer: Selection, step: Int) -> Bool {
  any region in regions { region.step == step and region.holds(event, outer) }
}

// Adding up a step's regions counts no event twice.
pub proof fn counts_add_up(regions: [Region], events: [Event], outer: Selection, step: Int) {
  require share_no_event(regions, outer)

  claim regions.sum(region => region.count(events, outer, step))
    == events.count(event => any_holds(regions, event, outer, step))

  if not regions.is_empty() {
    counts_add_up(regions[..regions.size - 1], events, outer, step)
  }
}
