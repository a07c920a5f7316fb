import ../rules/route
import ../rules/samples

test "waves give the same worst delay as trying every minute" (seed: u16) {
  var waves = at_origin
  for schedule in samples.route(seed) { waves = pass_on(waves, schedule) }
  expect worst_delay(waves) == route.delays(samples.route(seed)).worst.delay
}
