// Where everything is on the map, in the units of its viewBox.
import ../sim/shop { Service }

pub const width = 880.0
pub const height = 558.0
pub const card_width = 160.0
pub const card_height = 80.0

pub data Point { x: F64, y: F64 }

pub const customers = Point { x: 150.0, y: 56.0 }
pub const customers_radius = 26.0

pub table center(service: Service) -> Point {
  :gateway     => Point { x: 440.0, y: 56.0 }
  :storefront  => Point { x: 150.0, y: 200.0 }
  :search      => Point { x: 343.0, y: 200.0 }
  :checkout    => Point { x: 537.0, y: 200.0 }
  :cart        => Point { x: 730.0, y: 200.0 }
  :suggestions => Point { x: 92.0, y: 344.0 }
  :catalog     => Point { x: 266.0, y: 344.0 }
  :inventory   => Point { x: 440.0, y: 344.0 }
  :payments    => Point { x: 614.0, y: 344.0 }
  :sessions    => Point { x: 788.0, y: 344.0 }
  :product_db  => Point { x: 353.0, y: 488.0 }
  :orders_db   => Point { x: 614.0, y: 488.0 }
}

// The curve that calls travel along. It leaves and arrives vertically, unless its ends are level.
pub data Wire { from: Point, to: Point }

// A caller of none stands for the customers.
pub fn wire(caller: Service?, callee: Service) -> Wire {
  end = center(callee)
  service = caller else return Wire {
    from: Point { ..customers, x: customers.x + customers_radius },
    to: Point { ..end, x: end.x - card_width / 2.0 },
  }

  start = center(service)
  Wire {
    from: Point { ..start, y: start.y + card_height / 2.0 },
    to: Point { ..end, y: end.y - card_height / 2.0 },
  }
}

pub fn Wire.path(self) -> Text {
  middle = (@from.y + @to.y) / 2.0
  "M{@from.x} {@from.y} C{@from.x} {middle} {@to.x} {middle} {@to.x} {@to.y}"
}

// The point on that curve, for a progress from 0 to 1.
pub fn Wire.point_at(self, progress: F64) -> Point {
  rest = 1.0 - progress
  across = if @from.y == @to.y { progress } else { progress * progress * (3.0 * rest + progress) }
  down = 1.5 * progress * rest + progress * progress * progress
  Point { x: @from.x + (@to.x - @from.x) * across, y: @from.y + (@to.y - @from.y) * down }
}
