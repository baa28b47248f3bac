// The dots on the map, of which there's one for each call.
//
// A real call crosses the network too fast to see, so each layer of the shop is drawn one hop later
// than the layer above. A request then seems to flow down the map.
import ../sim/departures { Departure, Kind }
import ../sim/shop { Service }
import ./layout { Point }

const hop_ms = 600
const swarm_width = 22.0

// A call that a breaker stopped gets only this far along its wire.
const blocked_reach = 0.5

const depths: List<Int> =
  Service.all.map(service => (shop.route(:gateway, service) else []).size - 1)

expect depths.all(depth => 0 < (depth + 1) * hop_ms <= departures.kept_ms)

fn position(departure: Departure, now: Int) -> Point? {
  progress = F64(now - departure.at - depths[Int(departure.callee)] * hop_ms) / F64(hop_ms)
  reach = if departure.kind == :blocked { blocked_reach } else { 1.0 }
  if not 0.0 <= progress < reach { return none }
  point = layout.wire(departure.caller, departure.callee).point_at(progress)
  if departure.kind is :first_try | :trial { return point }

  // The other kinds come in crowds, so they're scattered to keep them from hiding each other.
  spread = swarm_width * 4.0 * progress * (1.0 - progress)
  Point {
    x: point.x + scatter(departure.at, 37) * spread * 2.0,
    y: point.y + scatter(departure.at, 59) * spread,
  }
}

// A number from -0.5 to 0.5 that looks random, but is the same for a call in every frame.
fn scatter(at: Int, stride: Int) -> F64 { F64(at * stride % 101) / 100.0 - 0.5 }

// One SVG path for all the dots of a kind, which is far cheaper than an element for each. Each dot
// is a line of no length, which shows as its round cap.
pub fn path(sent: [Departure], kind: Kind, now: Int) -> Text {
  var dots = ""
  for departure in sent {
    if departure.kind == kind and position(departure, now) is some(point) {
      dots.add("M{point.x.to_fixed(1)} {point.y.to_fixed(1)}h0")
    }
  }

  dots
}

test "a dot sets off when its caller's has arrived, and a stopped one never arrives" {
  call = Departure { caller: :payments, callee: :orders_db, at: 1000, kind: :first_try }
  sent = [call, Departure { ..call, kind: :blocked }]
  expect path(sent, :first_try, 2799) == ""
  expect path(sent, :first_try, 2800) == "M614.0 384.0h0"
  expect path(sent, :blocked, 2800) == "M614.0 384.0h0"
  expect path(sent, :first_try, 3100) == "M614.0 416.0h0"
  expect path(sent, :blocked, 3100) == ""
  expect path(sent, :first_try, 3400) == ""
}
