// Follows a whole log: reduces each run as it finishes, and keeps what the summaries need.
import ./envelope { Envelope }
import ./load_cases { LoadCases }
import ./loads { Load, Total }
import ./log { Entry, Header, Progress }
import ./notices { Notice }
import ./reduce { Reduced }
import ./runs { Collector }
import ./scans { Scanner, Time }
import ./setup { Setup }
import ./survey { DeadTap }
import ./taps { Tap }
import ./tubing { RunNumber, Sensor }

// The table names a sensor that the log doesn't have.
pub data NoSuchSensor { tap: Text, sensor: Int, sensor_count: Int }

pub data RunSummary { header: Header, sample_count: Int, dead_taps: List<DeadTap> }

// What a study has been given.
pub spec data Intake { runs: List<Int>, sample_count: Int, rejections: List<Text> }

pub spec fn Intake.after(self, entry: Entry) -> Intake {
  match entry {
    :header(header) => Intake { ..self, runs: @runs + [header.run] }
    :sample(_) => Intake { ..self, sample_count: @sample_count + 1 }
    :rejected(message) => Intake { ..self, rejections: @rejections + [message] }
    :scanner(_) | :zero(_) => self
  }
}

pub type Study {
  pub readonly setup: Setup,

  // The dynamic pressure that all loads are scaled to. If none was chosen, it's that of the first
  // run that's reduced.
  pub readonly target_q: F64?,
  pub readonly collector: Collector,
  last_run: RunNumber? = none,
  pub readonly runs: List<RunSummary> = [],
  pub readonly loads: Envelope<Load> = Envelope.new(),
  pub readonly totals: Envelope<Total> = Envelope.new(),
  pub readonly load_cases: LoadCases = LoadCases.new(),
  unnamed_sensors: Set<Sensor> = Set(),
  pub readonly notices: List<Notice> = [],

  // How far the entries that were added have got.
  pub readonly progress: ProofOnly<Progress> = proof_only(Progress {}),
  pub readonly intake: ProofOnly<Intake> =
    proof_only(Intake { runs: [], sample_count: 0, rejections: [] }),

  // Every run that was reduced, with the force records that aren't kept in memory.
  pub readonly reductions: ProofOnly<List<Reduced>> = proof_only([]),
}
  // Nothing is left out without a notice: not a record, a run or a sample.
  claim every message in @intake.rejections {
    any notice in @notices { notice is :rejected(told) and told == message }
  }
  claim every number in @intake.runs {
    any run in @collector.waiting { run.header.run == number }
      or any run in @runs { run.header.run == number }
      or any notice in @notices { notice is :left_out(header, _) and header.run == number }
  }

  claim if every notice in @notices { notice is not :left_out(_, _) } {
    @intake.runs.size == @runs.size + @collector.waiting.size
      and @intake.sample_count
        == @runs.sum(run => run.sample_count) + @collector.waiting.sum(run => run.samples.size)
  }

  claim @last_run == @progress.last_run and @intake.runs.last() == @last_run

  // With no notice, no run number was skipped.
  claim if @notices.is_empty() {
    every at in 1..@intake.runs.size { @intake.runs[at] == @intake.runs[at - 1] + 1 }
  }

  // No tap saturates in a reduced run without a notice.
  claim every reduced in @reductions {
    every tap in reduced.saturated_taps {
      any notice in @notices {
        notice is :saturated(header, told) and header.run == reduced.header.run and told == tap
      }
    }
  }

  // Just the unnamed sensors that worked in some reduced run are remembered.
  claim every sensor: Sensor {
    @unnamed_sensors.has(sensor)
      == any reduced in @reductions { reduced.unnamed_sensors.has(sensor) }
  }

  claim every reduced in @reductions {
    every sensor in reduced.unnamed_sensors { not taps.is_named(sensor, @setup.model) }
  }

  // A notice is never withdrawn.
  claim every method {
    old @notices.size <= @notices.size and identical(@notices[..old @notices.size], old @notices)
  }

  // Only a run that was reduced can set the Q, and only the first, and only if none was chosen.
  claim @runs.is_empty() or @target_q is not none
  claim every method {
    if old @target_q is none and @runs.first() is some(first) {
      identical(@target_q, some(first.header.q))
    } else {
      identical(@target_q, old @target_q)
    }
  }

  // Each reduced run is summed up, and its peaks are kept.
  claim @runs.size == @reductions.size and every at, run in @runs {
    identical(run.header, @reductions[at].header)
      and run.sample_count == @reductions[at].sample_count
      and run.dead_taps == @reductions[at].dead_taps
  }

  claim identical(@loads.records, @reductions.flat_map(reduced => reduced.records))

  // So are the peaks of its totals, and its load cases.
  claim identical(@totals.records, @reductions.flat_map(reduced => reduced.total_records()))
  claim identical(@load_cases.reductions, @reductions)

  claim every reduced in @reductions {
    reduced.records.map(record => record.floor) == @setup.layout.floors() and reduced.is_in_step()
  }

  // The one setup, and so the reach, holds in every run.
  claim every method { identical(@setup, old @setup) }
  claim every reduced in @reductions { reduced.stays_within(@setup.model, @setup.reach) }

  // Whatever scan the parser may give next is later than all that the collector holds.
  claim every time: Time {
    if @progress.last_time is not some(last) or last < time { @collector.ends_before(time) }
  }

  // Every sensor that a tap is ever piped to is in the log.
  claim if @progress.scanner is some(scanner) { has_sensors_for(@setup.model, scanner) }

pub spec fn Study.is_new(self) -> Bool {
  identical(@progress, Progress {})
    and @intake == Intake { runs: [], sample_count: 0, rejections: [] }
}

pub fn Study.new(take setup: Setup, target_q: F64?) -> Study {
  claim result.is_new()
    and identical(result.target_q, target_q)
    and identical(result.setup, old setup)

  Study { setup, target_q, collector: Collector.new() }
}

spec fn has_sensors_for(model: [Tap], scanner: Scanner) -> Bool {
  every tap in model {
    (tap.tube.first_sensor else 0) <= scanner.sensor_count
      and every change in tap.tube.changes { (change.sensor else 0) <= scanner.sensor_count }
  }
}

fn check_sensors(model: [Tap], scanner: Scanner) {
  claim succeeds == has_sensors_for(model, scanner)

  for tap in model {
    for piped in tap.tube.sensors() {
      if piped is some(sensor) and sensor > scanner.sensor_count {
        fail NoSuchSensor { tap: tap.name, sensor, sensor_count: scanner.sensor_count }
      }
    }
  }
}

pub fn Study.add(edit self, take entry: Entry) {
  proved require @progress.allows(entry)
  claim if succeeds { identical(@progress, (old @progress).after(old entry)) }
  claim if succeeds { @intake == (old @intake).after(old entry) }

  // Each header, zero and sample is handed on just as it came, and the earlier ones stay as they
  // are.
  claim match old entry {
    :header(header) => @collector.has_started(old @collector, header)
    :zero(scan) => @collector.has_added_zero(old @collector, scan)
    :sample(scan) => @collector.has_added_sample(old @collector, scan)
    :scanner(_) | :rejected(_) => identical(@collector, old @collector)
  }

  // A header gets a notice just if it skips a number, and then only one.
  claim if old entry is :header(header) {
    if old @last_run is some(earlier) and header.run > earlier + 1 {
      identical(@notices, old @notices + [Notice.skipped_runs(earlier, header.run)])
    } else {
      identical(@notices, old @notices)
    }
  }

  spec progress = @progress.after(entry)
  spec intake = @intake.after(entry)
  match take entry {
    :scanner(scanner) => check_sensors(@setup.model, scanner)
    :header(header) => {
      if @last_run is some(earlier) and header.run - earlier > 1 {
        @notices.push(:skipped_runs(earlier, header.run))
      }

      @last_run = header.run
      @collector.start_run(header)
    }
    :zero(scan) => @collector.add_zero(scan)
    :sample(scan) => @collector.add_sample(scan)
    :rejected(message) => @notices.push(:rejected(message))
  }

  @progress = proof_only(progress)
  @intake = proof_only(intake)
}

// Reduces the next run that has finished, passing over any that have to be left out.
pub fn Study.reduce_next(edit self, log_has_ended: Bool) -> Reduced? {
  claim identical(@progress, old @progress) and @intake == old @intake
  claim identical(
    @reductions,
    if result is some(reduced) { old @reductions + [reduced] } else { old @reductions },
  )
  claim if log_has_ended and result is none { @collector.waiting.is_empty() }

  // The zeros, and the runs that still wait, stay as they are.
  claim identical(@collector.zeros, old @collector.zeros)
  claim identical(@collector.waiting, (old @collector.waiting).last_items(@collector.waiting.size))

  // A run is only passed over if it can't be reduced.
  claim reduce.reduce failed _ or Collector.take_finished.calls.size == 1

  // What's returned is the reduction of a whole run, with a notice if its drift isn't known.
  claim if result is some(reduced) {
    last Collector.take_finished returned some(run)
      and runs.has_nearest(run.zeros, @collector.zeros, run.samples)
      and any held in old @collector.waiting {
        identical(run.header, held.header) and identical(run.samples, held.samples)
      }
      and @target_q is some(q)
      and reduced.comes_from(@setup, run, q)
      and (run.is_between_zeros()
        or identical(@notices.last(), some(:not_between_zeros(run.header))))
  }

  loop {
    run = try @collector.take_finished(log_has_ended)
    header = run.header
    is_between_zeros = run.is_between_zeros()
    target_q = @target_q else header.q
    reduced = reduce.reduce(@setup, run, target_q) catch left_out {
      @notices.push(:left_out(header, left_out.reason))
      continue
    }

    @target_q = target_q
    @notices.append(reduced.saturated_taps.map(tap => Notice.saturated(header, tap)))
    if not is_between_zeros { @notices.push(:not_between_zeros(header)) }

    @runs.push(RunSummary {
      header: reduced.header,
      sample_count: reduced.sample_count,
      dead_taps: reduced.dead_taps,
    })

    @loads.add_all(Envelope.of(reduced.records))
    if reduced.totals is some(totals) { @totals.add_all(totals.envelope) }
    @load_cases.add(reduced)
    @unnamed_sensors.extend(reduced.unnamed_sensors)
    @reductions = proof_only(@reductions + [reduced])
    return reduced
  }
}

// Whether this sensor worked in a reduced run, though the table never names it.
pub spec fn Study.has_unnamed_sensor(self, sensor: Sensor) -> Bool {
  any reduced in @reductions { reduced.unnamed_sensors.has(sensor) }
}

// Gives the one notice about rows that the table may have lost. It's for when the log has ended.
pub fn Study.note_unnamed_sensors(edit self) {
  claim identical(self, Study { ..old self, notices: @notices })
  claim if @notices.size > old @notices.size and @notices.last() is some(:unnamed_sensors(told)) {
    not told.is_empty() and every sensor: Sensor { told.has(sensor) == @has_unnamed_sensor(sensor) }
  } else {
    identical(@notices, old @notices) and every sensor: Sensor { not @has_unnamed_sensor(sensor) }
  }

  if not @unnamed_sensors.is_empty() {
    @notices.push(:unnamed_sensors(@unnamed_sensors.keys().sorted()))
  }
}
