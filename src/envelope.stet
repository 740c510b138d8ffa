// Keeps the peaks of records that are too long to keep, and picks the worst of them.
import ./peaks { Instant, Measure, Peak, Record }

pub type Envelope<T: Instant> {
  pub readonly peaks: List<Peak<T>> = [],

  // Every record that was added, in order. These aren't kept in memory.
  pub readonly records: ProofOnly<List<Record<T>>> = proof_only([]),
}
  // Each peak comes from one instant, and no instant had a worse one.
  claim every peak in @peaks {
    any record in @records { record.has(peak) }
  }

  claim every record in @records {
    every measure: Measure { record.is_within(@peaks, measure) }
  }

pub fn Envelope.new() -> Envelope<T> {
  claim result.records.is_empty()

  Envelope {}
}

pub fn Envelope.add(edit self, record: Record<T>) {
  claim identical(@records, old @records + [record])

  @peaks.append(record.peaks())
  @records = proof_only(@records + [record])
}

pub fn Envelope.of(records: [Record<T>]) -> Envelope<T> {
  claim identical(result.records[..], records)

  var envelope = Envelope<T>.new()
  for record in records { envelope.add(record) }

  envelope
}

pub fn Envelope.add_all(edit self, other: Envelope<T>) {
  claim identical(@records, old @records + other.records)

  @peaks.extend(other.peaks)
  @records = proof_only(@records + other.records)
}

// Returns each floor's worst peak by this measure, from the lowest floor up.
pub fn Envelope.worst(self, measure: Measure) -> List<Peak<T>> {
  // Each is an instant that its floor had, and no instant of any record was worse.
  claim every peak in result {
    peak.measure == measure and any record in @records { record.has(peak) }
  }

  claim every record in @records { record.is_within(result, measure) }

  // So no floor has a milder one beside it.
  claim every i in 0..result.size {
    every j in 0..i { result[j].floor < result[i].floor }
  }

  peaks.worst_by_floor(@peaks, measure)
}
