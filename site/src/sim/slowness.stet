// Evidence that a service has been slow. Only a call whose own work was slowed down can give it, so
// however far blame is handed on, it never falls on the slowness of a service that had none.
import ./request { Call }
import ./shop { Service }

pub type Slowness { pub readonly service: Service }

pub fn Slowness.new(call: Call) -> Slowness {
  proved require call.is_slowed()
  claim result.service == call.service

  Slowness { service: call.service }
}
