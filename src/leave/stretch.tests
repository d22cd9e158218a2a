import ./families { random_family, random_stretching_family }
import ./stretch_model { Event, StretchModel }
import ./timeline { lay_out }

test "stretching adds what the model does" (seed: u64) {
  (scheme, plan) = random_stretching_family(seed)
  (stretched, expected) = (Stretched(scheme, plan), StretchModel(scheme, plan))
  expect stretched.added == expected.added
  expect lay_out(scheme, stretched.plan) == expected.timeline
}

test "a plan with no stretch stays as it is" (seed: u64) {
  (scheme, plan) = random_family(seed)
  expect Stretched(scheme, plan) == Stretched { plan, added: [] }
}

test "the random families reach the cases that stretching tells apart" {
  var reached = Set<Event>()
  for seed in 0..40 {
    (scheme, plan) = random_stretching_family(u64(seed))
    reached.add_all(StretchModel(scheme, plan).events)
  }

  expect reached == Set.of(Event.all)
}
