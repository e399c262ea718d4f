// What the plant's instruments read, and how each reading is shown.
import ./controls { Control, Controls }
import ./report
import ./aeration

pub data Reading {
  controls: Controls,
  sewage_flow: Int,
  oxygen: F64,
  settled_grams: Int,
  microbe_grams: Int,
  waste_out: F64,
  clarity: Int,
}

// Each control is followed by the gauge that answers it first. `low` and `high` are the ends of a
// chart's usual scale, in the gauge's unit.
pub table Gauge | title: Str  | unit: Str | places: Size | low: F64 | high: F64 {
  sewage        | "Sewage"    | "m³/h"    | 0            | 0.0      | 700.0
  air           | "Air"       | "%"       | 0            | 0.0      | 100.0
  oxygen        | "Oxygen"    | "mg/L"    | 1            | 0.0      | 7.0
  return_pump   | "Return"    | "m³/h"    | 0            | 0.0      | 400.0
  settled       | "Settled"   | "kg"      | 0            | 0.0      | 3000.0
  discard       | "Discard"   | "m³/h"    | 1            | 0.0      | 10.0
  microbes      | "Microbes"  | "kg"      | 0            | 3000.0   | 6500.0
  waste_out     | "Waste out" | "mg/L"    | 0            | 0.0      | 40.0
  clarity       | "Clarity"   | "cm"      | 0            | 0.0      | 200.0
}

pub table gauge_of(control: Control) -> Gauge {
  :air         => :air
  :return_pump => :return_pump
  :discard     => :discard
}

// A control's setting, in its gauge's unit.
pub fn setting(set: Controls, control: Control) -> F64 {
  match control {
    :air => F64(set.air_percent())
    :return_pump => F64(set.return_flow()) / 1000.0
    :discard => F64(set.discard_flow()) / 1000.0
  }
}

pub fn Gauge.figure(self, value: F64) -> Text { value.to_fixed(@places).with_commas() }

pub fn Gauge.rounds_to_zero(self, value: F64) -> Bool { @figure(value.abs()) == @figure(0.0) }

pub fn Gauge.difference_text(self, difference: F64) -> Text {
  sign = if @rounds_to_zero(difference) { "" } else if difference > 0.0 { "+" } else { "-" }
  "{sign}{@figure(difference.abs())} {@unit}"
}

pub fn Reading.value(self, gauge: Gauge) -> F64 {
  match gauge {
    :sewage => F64(@sewage_flow) / 1000.0
    :air => setting(@controls, :air)
    :oxygen => @oxygen
    :return_pump => setting(@controls, :return_pump)
    :settled => F64(@settled_grams) / 1000.0
    :discard => setting(@controls, :discard)
    :microbes => F64(@microbe_grams) / 1000.0
    :waste_out => @waste_out
    :clarity => F64(@clarity)
  }
}

pub fn Reading.text(self, gauge: Gauge) -> Text { "{gauge.figure(@value(gauge))} {gauge.unit}" }

// This reading less the other. Whole units are subtracted first, so that half a digit rounds the
// same way however large the readings are.
pub fn Reading.difference(self, other: Reading, gauge: Gauge) -> F64 {
  match gauge {
    :sewage => F64(@sewage_flow - other.sewage_flow) / 1000.0
    :settled => F64(@settled_grams - other.settled_grams) / 1000.0
    :microbes => F64(@microbe_grams - other.microbe_grams) / 1000.0
    :air | :oxygen | :return_pump | :discard | :waste_out | :clarity =>
      @value(gauge) - other.value(gauge)
  }
}

pub fn Reading.is_alarming(self, gauge: Gauge) -> Bool {
  match gauge {
    :oxygen => @oxygen < aeration.choking_oxygen
    :waste_out => @waste_out.round() > F64(report.permit_waste)
    :clarity => @clarity < report.permit_clarity
    :sewage | :air | :return_pump | :settled | :discard | :microbes => false
  }
}
