// The bench that the meter plays, unless a teacher's file describes another.
import ./bench { Bench, Source, Wiring }
import ./channels { Channel }

// Nothing is on channel 210.
pub table Device  | channel: Channel | label: Str                  | hum: F64 | source: Source {
  cell            | :ch101           | "alkaline cell"             | 1e-3     | :voltage(:steady(1.5624), 0.2)
  reference       | :ch102           | "10 V reference"            | 1e-4     | :voltage(:steady(10.0), 0.1)
  logic_supply    | :ch103           | "5 V supply"                | 0.05     | :voltage(:steady(5.02), 0.1)
  bridge          | :ch104           | "strain gauge bridge"       | 2e-4     | :voltage(:steady(2.5e-3), 350.0)
  negative_supply | :ch105           | "-12 V supply"              | 0.02     | :voltage(:steady(-12.1), 0.1)
  tube_supply     | :ch106           | "250 V supply"              | 1.5      | :voltage(:steady(250.0), 100.0)
  divider         | :ch107           | "voltage divider"           | 0.01     | :voltage(:steady(1.195), 5e3)
  electrode       | :ch108           | "pH electrode"              | 0.02     | :voltage(:steady(0.177), 1e7)
  sine_wave       | :ch109           | "sine generator"            | 1e-3     | :voltage(:sine(0.0, 5.0, 10s), 50.0)
  pulses          | :ch110           | "pulse generator"           | 1e-3     | :voltage(:square(0.05, 8.0, 2s), 50.0)
  shunt           | :ch201           | "0.1 ohm shunt"             | 1e-4     | :resistor(:steady(0.1))
  ohms_100        | :ch202           | "100 ohm resistor"          | 1e-4     | :resistor(:steady(99.87))
  ohms_1k1        | :ch203           | "1.1 kohm resistor"         | 1e-4     | :resistor(:steady(1103.0))
  ohms_4k7        | :ch204           | "4.7 kohm resistor"         | 2e-4     | :resistor(:steady(4687.0))
  ohms_47k        | :ch205           | "47 kohm resistor"          | 5e-4     | :resistor(:steady(47_210.0))
  ohms_1m         | :ch206           | "1 Mohm resistor"           | 5e-3     | :resistor(:steady(998_400.0))
  ohms_10m        | :ch207           | "10 Mohm resistor"          | 0.02     | :resistor(:steady(10.04e6))
  ohms_47m        | :ch208           | "47 Mohm resistor"          | 0.05     | :resistor(:steady(46.6e6))
  photocell       | :ch209           | "photoresistor"             | 5e-4     | :resistor(:sine(30e3, 25e3, 30s))
  room            | :ch301           | "thermocouple in the room"  | 2e-5     | :probe(:thermocouple, :steady(22.4))
  ice             | :ch302           | "thermocouple in ice water" | 2e-5     | :probe(:thermocouple, :steady(0.0))
  kettle          | :ch303           | "thermocouple in a kettle"  | 1e-4     | :probe(:thermocouple, :steady(99.6))
  furnace         | :ch304           | "thermocouple in a furnace" | 4e-4     | :probe(:thermocouple, :sine(650.0, 5.0, 1m))
  broken          | :ch305           | "broken thermocouple"       | 0.05     | :open
  bath            | :ch306           | "RTD in a water bath"       | 1e-4     | :probe(:rtd, :steady(37.0))
  freezer         | :ch307           | "RTD in a freezer"          | 1e-4     | :probe(:rtd, :sine(-18.0, 2.0, 10m))
  oven            | :ch308           | "RTD in an oven"            | 3e-4     | :probe(:rtd, :steady(180.0))
  heat_sink       | :ch309           | "thermistor on a heat sink" | 1e-3     | :probe(:thermistor, :steady(48.5))
  hot_plate       | :ch310           | "thermistor on a hot plate" | 1e-3     | :probe(:thermistor, :steady(160.0))
}

pub fn Device.wiring(self) -> Wiring { Wiring { source: @source, hum: @hum, label: @label } }

pub const wired = Bench {
  wirings: Channel.all.map(channel => {
    Device.all.first_where(device => device.channel == channel)?.wiring() else bench.unwired
  }),
}
