// Steps that the scenario tests share. Those run the real server on a simulated network, disk and
// clock.
import server/scenarios { Reply, TestClient, anonymous, as_user }

pub const admin_settings: List<Str> = ["ADMIN_NAME=keeper", "ADMIN_PASSWORD=keeper password"]

fn signed_in(path: Str, name: Str) -> TestClient {
  as_user(name).with_login(anonymous().post(path, "name={name}&password={name}+password", :form))
}

pub fn sign_up(name: Str) -> TestClient { signed_in("/join", name) }

pub fn log_in(name: Str) -> TestClient { signed_in("/login", name) }

// Signs someone up and admits them. `reviews` is a JSON list of working groups.
pub fn admitted(admin: TestClient, name: Str, reviews: Str = "[]") -> TestClient {
  client = sign_up(name)
  expect admin.put("/people/{name}", "\{\"reviews\":{reviews}}").status() == 200
  client
}

// Returns a refusal's status and code, as in "409 superseded".
pub fn refusal(reply: Reply) -> Text { "{reply.status()} {reply.text_at("error")}" }

// An upload whose events differ only in their energies.
pub fn upload(source: Str, in_gev: [Int]) -> Text {
  rest = `"zenith_deg":120,"charge_pe":50,"track_score":0.9`
  events = in_gev.map(energy => "\{\"energy_gev\":{energy},{rest}}")
  "\{\"source\":\"{source}\",\"events\":[{events.join(",")}]}"
}

// The JSON member for a selection of the energies from `low` up to, but not including, `high`.
pub fn energies(low: Int, high: Int) -> Text {
  "\"selection\":\{\"energy_gev\":\{\"at_least\":{low},\"below\":{high}}}"
}
