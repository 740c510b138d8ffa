// What every run of a log is reduced with.
import ./cover { Reach }
import ./health { Limits }
import ./layout { Layout }
import ./taps { Tap }
import ./tubing { Sensor }

pub type Setup {
  pub readonly model: List<Tap>,
  pub readonly layout: Layout,
  pub readonly limits: Limits,
  pub readonly reach: Reach?,
  named_sensors: Set<Sensor?>,
}
  claim taps.never_clash(@model)
  claim @layout.is_for(@model)
  claim every sensor: Sensor { @named_sensors.has(sensor) == taps.is_named(sensor, @model) }

pub fn Setup.new(
  take model: List<Tap>,
  take layout: Layout,
  limits: Limits,
  reach: Reach?,
) -> Setup {
  proved require taps.never_clash(model) and layout.is_for(model)
  claim result.reach == reach

  named_sensors = Set.of(model.flat_map(tap => tap.tube.sensors()))
  prove every piped in named_sensors {
    any tap in model {
      tap.tube.first_sensor == piped or any change in tap.tube.changes { change.sensor == piped }
    }
  }

  Setup { model, layout, limits, reach, named_sensors }
}

pub fn Setup.names(self, sensor: Sensor) -> Bool {
  claim result == taps.is_named(sensor, @model)

  @named_sensors.has(sensor)
}
