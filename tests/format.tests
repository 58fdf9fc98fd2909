import codec
import mailtimes { Archive }
import ./helpers { varied_events }

// People keep archives for years, so these bytes must stay readable however the fitter changes.
const version_1 = "4d544301e8072812828180c2cd281295c345ec3cba97f62d589928168281cb4b4280775245ea5501"
  + "0194980f3a2ffebe3ff4281c014a04a570d17a0046d72f9698e677f48d212c9585046f6791776f4828169612"

test "an archive of version 1 can still be read" {
  events = varied_events()
  archive = Archive.open(codec.from_hex(version_1) else panic("it's hex"))
  expect archive.unpack(events.map(event => event.kind)) == events.map(event => event.time)
}
