// Follows a whole log: reduces each run as it finishes, and keeps what the summaries need.
import ./health { Limits }
import ./log { Entry, Header, Progress }
import ./peaks { Measure, Peak }
import ./reduce { DeadTap, Reduced }
import ./runs { Collector }
import ./scans { Scanner, Time }
import ./taps { Tap }

// The table names a sensor that the log doesn't have.
pub data NoSuchSensor { tap: Text, sensor: Int, sensor_count: Int }

pub data RunSummary { header: Header, sample_count: Int, dead_taps: List<DeadTap> }

pub type Study {
  pub readonly model: List<Tap>,
  limits: Limits,

  // The dynamic pressure that all loads are scaled to. If none was chosen, it's the first run's.
  pub readonly target_q: F64?,
  collector: Collector,
  pub readonly runs: List<RunSummary> = [],
  pub readonly peaks: List<Peak> = [],

  // Everything that was left out or couldn't be corrected.
  pub readonly notices: List<Text> = [],

  // How far the entries that were added have got.
  pub readonly progress: ProofOnly<Progress> = proof_only(Progress {}),
}
  claim taps.never_clash(@model)
  claim every time: Time {
    if @progress.last_time is not some(last) or last < time { @collector.ends_before(time) }
  }

  // Every sensor that a tap is ever piped to is in the log.
  claim if @progress.scanner is some(scanner) { has_sensors_for(@model, scanner) }

pub fn Study.new(take model: List<Tap>, limits: Limits, target_q: F64?) -> Study {
  proved require taps.never_clash(model)
  claim identical(result.progress, Progress {})

  Study { model, limits, target_q, collector: Collector.new() }
}

spec fn has_sensors_for(model: [Tap], scanner: Scanner) -> Bool {
  every tap in model {
    (tap.tube.first_sensor else 0) <= scanner.sensor_count
      and every change in tap.tube.changes { (change.sensor else 0) <= scanner.sensor_count }
  }
}

fn check_sensors(model: [Tap], scanner: Scanner) {
  claim succeeds == has_sensors_for(model, scanner)

  for tap in model {
    for piped in [tap.tube.first_sensor] + tap.tube.changes.map(change => change.sensor) {
      if piped is some(sensor) and sensor > scanner.sensor_count {
        fail NoSuchSensor { tap: tap.name, sensor, sensor_count: scanner.sensor_count }
      }
    }
  }
}

pub fn Study.add(edit self, take entry: Entry) {
  proved require @progress.allows(entry)
  claim if succeeds { identical(@progress, (old @progress).after(old entry)) }

  spec progress = @progress.after(entry)
  match take entry {
    :scanner(scanner) => check_sensors(@model, scanner)
    :header(header) => {
      @target_q = @target_q else header.q
      @collector.start_run(header)
    }
    :zero(scan) => @collector.add_zero(scan)
    :sample(scan) => @collector.add_sample(scan)
    :rejected(notice) => @notices.push(notice)
  }

  @progress = proof_only(progress)
}

// Reduces the next run that has finished, passing over any that have to be left out.
pub fn Study.reduce_next(edit self, log_has_ended: Bool) -> Reduced? {
  claim identical(@progress, old @progress)

  loop {
    run = try @collector.take_finished(log_has_ended)
    title = "run {run.header.run} (direction {run.header.direction})"
    is_between_zeros = run.is_between_zeros()
    target_q = @target_q else panic("the first header sets it")
    reduced = reduce.reduce(@model, run, @limits, target_q) catch left_out {
      @notices.push("{title} left out: {left_out.reason}")
      continue
    }

    if not is_between_zeros {
      @notices.push("{title} isn't between two zeros, so some of its drift may remain")
    }

    @runs.push(RunSummary {
      header: reduced.header,
      sample_count: reduced.sample_count,
      dead_taps: reduced.dead_taps,
    })

    @peaks.append(reduced.peaks())
    return reduced
  }
}

// Returns each floor's worst peak by this measure, from the lowest floor up.
pub fn Study.worst(self, measure: Measure) -> List<Peak> {
  taps.floors(@model).filter_map(floor => peaks.worst_of(@peaks, floor, measure))
}
