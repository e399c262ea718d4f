const calm = Reading {
  controls: Controls {},
  sewage_flow: 200_000,
  oxygen: 2.0,
  settled_grams: 700_000,
  microbe_grams: 5_000_000,
  waste_out: 10.0,
  clarity: 150,
}

fn Reading.alarms(self) -> List<Gauge> { Gauge.all.filter(gauge => @is_alarming(gauge)) }

test "the oxygen is alarming just when it's under 1.0 mg/L" {
  for thousandths in 0..=9000 {
    reading = Reading { ..calm, oxygen: F64(thousandths) / 1000.0 }
    expect reading.alarms() == if thousandths < 1000 { [Gauge.oxygen] } else { [] }
  }
}

test "the waste is alarming just when what's shown is over 25 mg/L" {
  for hundredths in 0..=30_000 {
    reading = Reading { ..calm, waste_out: F64(hundredths) / 100.0 }
    shown = reading.text(:waste_out).trim_suffix(" mg/L").to_int() else panic("it's a whole number")
    expect reading.alarms() == if shown > 25 { [Gauge.waste_out] } else { [] }
  }
}

test "the clarity is alarming just when it's under 60 cm" {
  for clarity in 0..=240 {
    expect Reading { ..calm, clarity }.alarms() == if clarity < 60 { [Gauge.clarity] } else { [] }
  }
}

test "no other gauge is ever alarming, or changes when one is" (reading: Reading) {
  same_water = Reading {
    ..calm,
    oxygen: reading.oxygen,
    waste_out: reading.waste_out,
    clarity: reading.clarity,
  }

  expect reading.alarms() == same_water.alarms()
  expect reading.alarms().all(gauge => gauge is :oxygen | :waste_out | :clarity)
}

test "a difference is this reading less the other, on every gauge" {
  other = Reading {
    controls: Controls { air: 9, return_pump: 7, discard: 3 },
    sewage_flow: 197_000,
    oxygen: 2.25,
    settled_grams: 512_300,
    microbe_grams: 5_028_000,
    waste_out: 8.5,
    clarity: 157,
  }

  expect Gauge.all.map(gauge => calm.difference(other, gauge))
    == [3.0, 5.0, -0.25, -40.0, 187.7, 0.5, -28.0, 1.5, -7.0]
}

test Gauge.difference_text {
  :microbes, -1234.5 => "-1,235 kg"
  :microbes, -0.5    => "-1 kg"
  :microbes, -0.499  => "0 kg"
  :microbes, 0.5     => "+1 kg"
  :oxygen, -0.04     => "0.0 mg/L"
  :oxygen, 0.04      => "0.0 mg/L"
  :oxygen, 0.06      => "+0.1 mg/L"
}
