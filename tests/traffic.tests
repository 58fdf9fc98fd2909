import ../bench/traffic { Traffic }
import ./helpers { packed }

test "every sort of traffic keeps the promises" (seed: u32, shape: Traffic, tolerance: u16) {
  log = traffic.generate(shape, 400, seed)
  _ = packed(log.events, log.links, Int(tolerance) * 1ms)
}
