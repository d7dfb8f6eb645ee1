// The input circuits that turn a sensor's signal into a voltage at the logger's pin.
import json { Json }
import ./bench { Quantity }

pub type Positive = F64 where it > 0.0, "must be more than 0"
pub type NotNegative = F64 where it >= 0.0, "can't be negative"
pub type NotZero = F64 where it != 0.0, "can't be 0"

pub type Circuit =
  | pull_up(Bias)    // The resistor goes to the supply, and the sensor to ground.
  | pull_down(Bias)  // The resistor goes to ground, and the sensor to the supply.
  | direct
  | divider(Divider)
  | amplifier(Amplifier)
  | shunt(Shunt)

pub Circuit is Json { tag = :member("type") }

// lead_ohms is the resistance of the loom, in series with the sensor.
pub data Bias { ohms: Positive, supply_volts: Positive, lead_ohms: NotNegative = 0.0 }
pub data Divider { top_ohms: Positive, bottom_ohms: Positive }
pub data Amplifier { gain: NotZero, offset_volts: F64 = 0.0 }
pub data Shunt { ohms: Positive }

// The kind of signal that the circuit is made for.
pub fn Circuit.input(self) -> Quantity {
  match self {
    :pull_up(_) | :pull_down(_) => :resistance
    :direct | :divider(_) | :amplifier(_) => :voltage
    :shunt(_) => :current
  }
}

// Returns the ohms, volts or milliamps at the sensor that put this voltage on the pin, or none if
// no signal could.
pub fn Circuit.signal_at(self, volts: F64) -> F64? {
  match self {
    :pull_up(bias) => bias.sensor_ohms(volts, bias.supply_volts - volts)
    :pull_down(bias) => bias.sensor_ohms(bias.supply_volts - volts, volts)
    :direct => volts
    :divider(divider) => volts * (divider.top_ohms + divider.bottom_ohms) / divider.bottom_ohms
    :amplifier(amplifier) => (volts - amplifier.offset_volts) / amplifier.gain
    :shunt(shunt) => 1000.0 * volts / shunt.ohms
  }
}

// The voltage that the circuit adds on the way to the pin.
pub fn Circuit.offset_volts(self) -> F64 {
  if self is :amplifier(amplifier) { amplifier.offset_volts } else { 0.0 }
}

fn Bias.sensor_ohms(self, across_sensor: F64, across_resistor: F64) -> F64? {
  if across_sensor < 0.0 or across_resistor <= 0.0 { return none }
  @ohms * across_sensor / across_resistor - @lead_ohms
}
