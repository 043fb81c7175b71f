import ./samples { blue, jar, load_of }

test "harm is noticed" {
  spot = Spot { shelf: 0, x: 0, y: 0 }
  before = load_of([:full], [Pot { ..jar(), spot }, jar(blue)]).plan
  expect does_no_harm(before, before)
  expect not does_no_harm(before, Plan { ..before, pots: [before.pots[0]] })
  expect not does_no_harm(before, Plan { ..before, pots: [jar(), jar(blue)] })
  expect not does_no_harm(before, Plan {
    ..before,
    pots: [before.pots[0], Pot { ..jar(blue), spot }],
  })
}
