import ../rules/route
import ../rules/samples

test "waves give the same worst delay as trying every minute" (seed: u16) {
  schedules = each(samples.route(seed), samples.odd_route(seed))
  var waves = at_origin
  for schedule in schedules { waves = pass_on(waves, schedule) }
  expect worst_delay(waves) == route.delays(schedules).worst.delay
}
