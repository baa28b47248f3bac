// A short log of the calls that have just been sent, for the map to animate.
import ./request { Call }
import ./shop { Service }

pub const kept_ms = 2400

pub table Kind | label: Str {
  first_try    | "First try"
  retry        | "Retry, or part of one"
  blocked      | "Stopped by a breaker"
  trial        | "Trial call"
}

// A caller of none is a customer.
pub data Departure { caller: Service?, callee: Service, at: Int, kind: Kind }

// The call has to have been put to its service's breaker already.
pub fn kind_of(call: Call) -> Kind {
  if call.pass is none { return :blocked }
  if call.is_trial() { return :trial }
  if call.comes_from_retries() { :retry } else { :first_try }
}
