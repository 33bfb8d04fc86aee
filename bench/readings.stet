// Prints the load that the command is timed on: one-second readings from the three thermometers in
// sensors.json, for the number of days in its first argument. The second may name a `Load`.
import io
import math { tau }
import random

const day = 86_400

// When the main sensor is down, apart from its usual outages.
type Load = usual | every_other | month

fn Load.is_down(self, second: Int) -> Bool {
  match self {
    :usual => false
    :every_other => second % 2 == 1
    :month => 100 * day <= second < 131 * day
  }
}

type Fault = empty | code | out_of_range

type Sensor { scale: F64, zero: F64, code: Text, fault: Fault = :empty, down_for: Int = 0 }

// Half of a sensor's time down is in outages of up to four days, and half in ones of up to 30 s.
fn Sensor.cell(edit self, celsius: F64, edit rng: random.Rng) -> Text {
  if @down_for == 0 and rng.chance(0.007) {
    longest = if rng.chance(0.0003) { 4 * day } else { 30 }
    @down_for = F64(longest).pow(rng.float()).to_int_clamped()
    @fault = Fault.all[rng.below(3)]
  }

  var sensed = celsius + 0.1 * rng.normal()
  if @down_for > 0 {
    @down_for -= 1
    match @fault {
      :empty => return ""
      :code => return @code
      :out_of_range => sensed += 100.0
    }
  }

  "{(sensed * @scale + @zero).round_to(2)}"
}

fn main() {
  days = Env.args().first()?.to_int() else 365
  load = Load.from_name(Env.args().get(1) else "usual") else panic("there's no such load")
  var rng = random.new(1), weather = 0.0
  var sensors = [
    Sensor { scale: 1.0, zero: 0.0, code: "-9999" },
    Sensor { scale: 1.8, zero: 32.9, code: "0" },
    Sensor { scale: 1.0, zero: 272.0, code: "65535" },
  ]

  io.with_stdout(add => {
    add("time,roof,mast,shed\n")
    for second in 0..days * day {
      weather = 0.99999 * weather + 0.03 * (rng.float() - 0.5)
      turns = tau * F64(second) / F64(day)
      celsius = 10.0 - 12.0 * (turns / 365.0).cos() - 5.0 * turns.cos() + weather
      add("{Moment.from_seconds(1_767_225_600 + second)}".trim_suffix(".000Z"))
      for index, edit sensor in sensors {
        cell = sensor.cell(celsius, edit rng)
        add(if index == 0 and load.is_down(second) { "," } else { ",{cell}" })
      }

      add("\n")
    }
  })
}
