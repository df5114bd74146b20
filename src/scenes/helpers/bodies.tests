// What the scenes send: events, cuts, regions and the bodies of requests.
import /src/selection { Value }

// An upload whose events differ only in their energies. `rest` has their other values.
pub fn upload(
  source: Str,
  in_gev: [Value],
  rest: Str = `"zenith_deg":100,"charge_pe":1,"track_score":0.5`,
) -> Text {
  events = in_gev.map(energy => "\{\"energy_gev\":{energy.text().without_trailing_zeros()},{rest}}")
  "\{\"source\":\"{source}\",\"events\":[{events.join(",")}]}"
}

// Uploads of two runs that each have events of 50, 900 and `highest` GeV.
pub fn twin_runs(highest: Value = 2537.1234) -> List<Text> {
  List.filled(2, upload("detector", [50, 900, highest]))
}

// Uploads of two runs with events at the edges of `three_regions`. The one at 5000 GeV isn't
// `upgoing`.
pub fn run_1() -> Text {
  upload("detector", [50, 900, 1000, 2537.1234, 20000, 5000])
    .replace(`:5000,"zenith_deg":100`, `:5000,"zenith_deg":30`)
}

pub fn run_2() -> Text { upload("detector", run_2_energies) }

pub const run_2_energies: List<Value> = [100, 200, 499.9999, 500, 3000]

// These three give one cut, as a JSON member. Join several with commas.
pub fn at_least(value: Str, of: Str = "energy_gev") -> Text { "\"{of}\":\{\"at_least\":{value}}" }

pub fn below(value: Str, of: Str = "energy_gev") -> Text { "\"{of}\":\{\"below\":{value}}" }

pub fn between(low: Int, high: Int) -> Text {
  "\"energy_gev\":\{\"at_least\":{low},\"below\":{high}}"
}

pub const upgoing = `"zenith_deg":{"at_least":90}`

// A region, in JSON.
pub fn named(name: Str, step: Int, cuts: Str) -> Text {
  "\{\"name\":\"{name}\",\"step\":{step},\"selection\":\{{cuts}}}"
}

pub const three_regions: List<Text> = [
  named("low", 1, between(100, 500)),
  named("mid", 1, between(500, 1000)),
  named("signal", 2, at_least("1000")),
]

// Regions that are each 100 GeV wide, and have a step of their own.
pub fn bins(count: Size) -> List<Text> {
  List.filled_by(count, i => named("bin {i}", min(i + 1, 20), between(100 * i, 100 * i + 100)))
}

// These three give a request's body, and each adds members to the one before it.
pub fn trial(cuts: Str, regions: List<Text>? = none) -> Text {
  listed: Text = if regions is some(all) { ",\"regions\":[{all.join(",")}]" } else { "" }
  "\{\"selection\":\{{cuts}}{listed}}"
}

pub fn revision(cuts: Str, runs: [Int] = [1], regions: List<Text>? = none) -> Text {
  "\{\"description\":\"Some cuts\",\"runs\":{runs}," + trial(cuts, regions)[1..]
}

pub fn new_plan(cuts: Str, runs: [Int] = [1], regions: List<Text>? = none) -> Text {
  `{"title":"Flux","group":"diffuse",` + revision(cuts, runs, regions)[1..]
}

pub const passes = `{"verdict":"pass","remarks":"Sound"}`
pub const rejects = `{"verdict":"reject","remarks":"Too wide"}`
pub const objection = `{"text":"The background is wrong","is_objection":true}`
pub const remark = `{"text":"I see"}`

// Generated names are joined from these.
const name_parts: List<Text> = ["a", "B", "ë", "@", ".", "/", " ", "%41", "+", "?"]
pub type NamePart = Int where 0 <= it < 10
pub type NameParts = List<NamePart> where it.size <= 4

pub fn name_from(parts: NameParts) -> Text { "n" + parts.map(part => name_parts[part]).join("") }
