// The notices, and their wording.
import ./log { Header }
import ./tubing { RunNumber, Sensor }

// Something that was left out, may be missing, or couldn't be corrected.
pub type Notice =
  | rejected(Text)
  | left_out(Header, reason: Text)
  | not_between_zeros(Header)
  | skipped_runs(earlier: RunNumber, later: RunNumber)
  | saturated(Header, tap: Text)
  | unnamed_sensors(List<Sensor>)

fn title(header: Header) -> Text { "run {header.run} (direction {header.direction})" }

pub fn Notice.message(self) -> Text {
  match self {
    :rejected(message) => message
    :left_out(header, reason) => "{title(header)} left out: {reason}"
    :not_between_zeros(header) =>
      "{title(header)} isn't between two zeros, so some of its drift may remain"
    :skipped_runs(earlier, later) =>
      "run {later} follows run {earlier}: if a RUN row was lost, its samples count in run {earlier}"
    :saturated(header, tap) => "{title(header)}: tap {tap} saturated, so a peak may be missing"
    :unnamed_sensors(sensors) => {
      noun = if sensors.size == 1 { "sensor" } else { "sensors" }
      numbers = sensors.map(sensor => "{sensor}").join(", ")
      "no tap is ever on {noun} {numbers}, which worked: the table may lack a row"
    }
  }
}
