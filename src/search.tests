// What the tests in search/ have in common.
import ./cases { Case }
import ./samples

fn Case.plan(self, steps: Size = steps_per_group) -> Plan {
  best(@needs, @listings, samples.now, steps, @min_saving)
}
