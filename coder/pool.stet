// Counts the carriers of the stretches that the reference lacks, and says when one has recurred.
import ./candidates { Candidates, Part }
import ./carriers
import ./sightings { Growth, SequenceCount, Sighting, Tally }
import ./spans { Span }
import ./stretches { Stretch }

part proofs/pool

// What's known of one candidate, whose bases were taken from the sequence with the id `source`. It
// has the sightings of those parts that haven't been added yet. Every part needs at least
// `shortfall` more carriers, so the sightings aren't counted again until that many more sequences
// have had some of it.
type Log { source: Size, sightings: List<Sighting>, shortfall: SequenceCount }

pub type Pool {
  pub readonly growth: Growth,
  candidates: Candidates,

  // Each candidate's log, by its number.
  logs: List<Log> = [],

  // For each sequence, by its id, the numbers of the candidates that it has had a sighting in.
  sighted: List<List<Size>> = [],
  pub readonly sequences: ProofOnly<List<List<u8>>> = proof_only([]),
}
  claim @logs.size == @candidates.bases.size and @sighted.size == @sequences.size
  claim every numbers in @sighted {
    every number in numbers { number < @logs.size }
  }
  claim every number, log in @logs {
    every each in log.sightings {
      @sighted.get(each.sequence) is some(numbers) and numbers.has(number)
    }
  }
  // Every sighting is true.
  claim every number, log in @logs {
    every each in log.sightings { is_true(each, @candidates.bases[number], @sequences) }
  }
  claim every method { @growth == old @growth }

pub fn Pool.new(growth: Growth) -> Pool {
  Pool { growth, candidates: Candidates.new(growth.min_size) }
}

// How many sequences it has.
pub fn Pool.count(self) -> Size {
  claim result == @sequences.size

  @sighted.size
}

// How many letters it holds, including those of dropped candidates.
pub fn Pool.letter_count(self) -> Int { @candidates.letter_count() }

// Gives the next id to a sequence, which has yet to be observed.
pub fn Pool.enroll(edit self, sequence: ProofOnly<List<u8>>) {
  claim @sequences == old @sequences + [sequence]

  @sighted.push([])
  @sequences = proof_only(@sequences + [sequence])
}

// Takes all the stretches of one sequence that couldn't be copied. Returns those that have now
// recurred often enough, in uppercase, and forgets their sightings.
pub fn Pool.observe(edit self, id: Size, uncopied: [Stretch]) -> List<List<u8>> {
  proved require id < @sequences.size
    and every stretch in uncopied { stretch.is_in(@sequences[id]) }
  claim @sequences == old @sequences
  claim every stretch in result { @growth.allows(stretch, @sequences) }
  claim never panics

  var touched = Set<Size>()
  for stretch in uncopied {
    invariant every number in touched { number < @logs.size }

    matching = @candidates.matching(stretch, proof_only(@sequences[id]))
    for part in matching.parts {
      _ = touched.add(part.candidate)
      @add_sighting(id, part)
    }

    for span in matching.unmatched {
      _ = touched.add(@logs.size)
      @add_candidate(id, stretch, span)
    }
  }

  var recurred = List<List<u8>>()
  for number in touched { recurred.append(@take_recurred(number)) }

  recurred
}

inline fn Pool.add_sighting(edit self, id: Size, part: Part) {
  proved require id < @sequences.size and @candidates.is_carried(part, @sequences[id])
  claim @sequences == old @sequences and identical(@candidates, old @candidates)

  @logs[part.candidate].sightings.push(Sighting { sequence: id, start: part.start, end: part.end })
  @sighted[id].push(part.candidate)
}

fn Pool.add_candidate(edit self, id: Size, stretch: Stretch, span: Span) {
  proved require id < @sequences.size
    and stretch.is_in(@sequences[id])
    and span.start <= span.end <= stretch.size
  claim @sequences == old @sequences and @logs.size == old @logs.size + 1
  claim never panics

  @candidates.add(stretch, span, proof_only(@sequences[id]))
  @sighted[id].push(@logs.size)
  first = Sighting { sequence: id, start: 0, end: span.size() }
  @logs.push(Log { source: id, sightings: [first], shortfall: @growth.min_sequences })
}

// Takes a candidate that one more sequence has had some of, and returns the parts that have now
// recurred.
fn Pool.take_recurred(edit self, number: Size) -> List<List<u8>> {
  require number < @logs.size
  claim never panics
  claim @logs.size == old @logs.size
  claim @sequences == old @sequences
  claim every stretch in result { @growth.allows(stretch, @sequences) }

  edit log = @logs[number]
  if log.shortfall > 1 {
    log.shortfall -= 1
    return []
  }

  Tally { spans, most_carriers } = sightings.tally(log.sightings, @growth)
  if spans.is_empty() {
    log.shortfall = max(@growth.min_sequences - most_carriers, 1)
    return []
  }

  spec bases = @candidates.bases[number]
  var recurred = List<List<u8>>()
  for span in spans {
    proof recurred_has_carriers(log.sightings, bases, @sequences, span, @growth.min_sequences)
    recurred.push(@candidates.letters(number, span))
  }

  left = sightings.outside(log.sightings, spans, @growth)
  prove every part in left { is_true(part, bases, @sequences) } by {
    had_is_carried(log.sightings, bases, @sequences, part)
  }

  log.sightings = left
  recurred
}

// The mistakes in an old version's candidates would divide the stretches that are matched against
// them, and may have divided their carriers' own candidates. So this drops both, and returns the
// other sequences that had any of them, in order. Those have to be observed again.
pub fn Pool.drop_old_version(edit self, id: Size) -> List<Size> {
  proved require id < @sequences.size
  claim @sequences == old @sequences
  claim every other in result { other < @sequences.size }

  var direct = Set<Size>()
  @drop_candidates(id, edit direct)

  // The carriers that turn up now keep their own candidates. Where each sample shares some letters
  // with the next, following them too would go through the whole bank.
  var displaced = copy direct
  for carrier in direct { @drop_candidates(carrier, edit displaced) }
  displaced.keys().filter(other => other != id).sorted()
}

// Drops the candidates that were taken from the sequence, and notes their carriers.
fn Pool.drop_candidates(edit self, id: Size, edit noted: Set<Size>) {
  proved require id < @sequences.size and every each in noted { each < @sequences.size }
  claim @sequences == old @sequences
  claim every each in noted { each < @sequences.size }

  for number in @sighted[id] {
    edit log = @logs[number]
    if log.source != id { continue }
    for each in log.sightings { _ = noted.add(each.sequence) }
    log.sightings = []
    @candidates.drop(number)
  }
}

// Drops a sequence's sightings, so that it can be observed with those letters. Each `shortfall` is
// still the least that its candidate needs.
pub fn Pool.forget(edit self, id: Size, letters: ProofOnly<List<u8>>) {
  proved require id < @sequences.size
  claim @sequences == old @sequences.with_item_at(id, letters)

  for done, number in @sighted[id] {
    invariant every other, log in @logs {
      every each in log.sightings {
        old @logs[other].sightings.has(each)
          and (each.sequence != id or @sighted[id][done..].has(other))
      }
    }

    @logs[number].sightings.retain(each => each.sequence != id)
  }

  @sighted[id].clear()
  @sequences = proof_only(@sequences.with_item_at(id, letters))
}
