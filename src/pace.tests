import ./entries { Entry }

fn save_of(count: Size, size: Size) -> List<Batch> {
  line: Entry = :line(Moment.epoch(), :info, List.filled(size, u8('x')))
  [[(("ann", "shop"), List.filled(count, line))]]
}

test "saving four steps' worth earns expiry five, by its count of lines or else by its bytes" {
  save = each(save_of(8_000, 0), save_of(256, 65_536))
  var pace = Pace.resting.after(:began).after_saving(save)
  for _ in 0..5 {
    expect pace.is_step_due()
    pace = pace.after(:took_step)
  }

  expect not pace.is_step_due()
}

test "expiry earns nothing while it rests, and steps that it takes early don't count later" {
  step = save_of(2_000, 0)
  expiring = Pace.resting.after(:began)
  expect not Pace.resting.after_saving(step).is_step_due()
  expect not expiring.after_saving(step).after(:ended).is_step_due()
  expect expiring.after(:took_step).after_saving(step).is_step_due()
}
