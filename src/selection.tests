const event = Event { energy_gev: 1000, zenith_deg: 120, charge_pe: 50, track_score: 0.9 }

fn is_selected_by(text: Str) -> Bool { json.decode<Selection>(text).selects(event) }

test "a cut includes its lower end and leaves out its upper end" {
  expect is_selected_by(`{"energy_gev":{"at_least":1000}}`)
  expect not is_selected_by(`{"energy_gev":{"at_least":1000.0001}}`)
  expect is_selected_by(`{"energy_gev":{"below":1000.0001}}`)
  expect not is_selected_by(`{"energy_gev":{"below":1000}}`)
}

test "an event has to pass every cut" {
  expect is_selected_by(`{}`)
  expect is_selected_by(`{"zenith_deg":{"at_least":90},"track_score":{"at_least":0.5,"below":1}}`)
  expect not is_selected_by(`{"zenith_deg":{"at_least":90},"track_score":{"below":0.5}}`)
  expect not is_selected_by(`{"zenith_deg":{"below":90},"track_score":{"at_least":0.5}}`)
  expect not is_selected_by(`{"charge_pe":{"at_least":51}}`)
}

test "a cut that nothing could pass is refused" {
  expect is_selected_by(`{"energy_gev":{"at_least":5,"below":5}}`) fails json.Error { .. }
}
