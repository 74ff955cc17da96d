import ./meter { Recording, Sample }

test "what rounding adds to the shares comes out of the remainder" {
  var recording = Recording()
  for time in [0, 1000] { recording.add(Sample { time, power: 1800 }) }
  meter = recording.finish() else panic("there are two samples")
  ledger = Ledger(meter, [Charge { cost: 600, time: 1000 }; 3], 0, [])
  expect ledger.total == 2 and ledger.shares == [1, 1, 1] and ledger.remainder == -1
}
