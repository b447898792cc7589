// Sequences for the tests of the rules.
import ./sequence { End, Sequence, Track }

// There are few times to choose from, so that strokes often share a step.
type Time = Int where 0 <= it <= 11

pub data Row { home: End, times: (Time, Time, Time, Time), is_repeated: Bool }

// Any generated rows make a sequence, once their times are sorted and pushed apart.
pub fn sequence_from(first: Row, others: [Row]) -> Sequence {
  var tracks: List<Track> = [track_from(first)]
  for row in others[..min(others.size, 4)] { tracks.push(track_from(row)) }
  Sequence.of(tracks) else panic("well-formed tracks were refused")
}

fn track_from(row: Row) -> Track {
  (a, b, c, d) = row.times
  chosen: List<Int> = if row.is_repeated { [a, b, c, d] } else { [a, b] }
  var times = chosen.sorted()
  for at in 1..times.size { times[at] = max(times[at], times[at - 1] + 1) }
  Track { tool: :clamp, home: row.home, times }
}

// Every sequence in which each cylinder begins retracted, and makes this many strokes.
pub fn every_sequence(stroke_counts: [Size]) -> List<Sequence> {
  continuations(
    stroke_counts.map(_ => Track { tool: :clamp, home: :retracted, times: [] }),
    stroke_counts,
    0,
  )
}

fn continuations(tracks: List<Track>, stroke_counts: [Size], time: Int) -> List<Sequence> {
  unfinished =
    List.filled_by(tracks.size, at => at).filter(at => tracks[at].times.size < stroke_counts[at])
  if unfinished.is_empty() {
    return [Sequence.of(tracks) else panic("well-formed tracks were refused")]
  }

  var found = List<Sequence>()
  for chosen in 1..(1 << unfinished.size) {
    var longer = copy tracks
    for bit, at in unfinished {
      if (chosen >> bit) & 1 == 1 { longer[at].times.push(time) }
    }

    found.append(continuations(longer, stroke_counts, time + 1))
  }

  found
}

// Generated sequences nearly always jam early, so these are the ones that try the rest.
pub fn small_sequences() -> List<Sequence> {
  worlds: List<List<Size>> = [[2], [4], [2, 2], [2, 4], [4, 4], [2, 2, 2]]
  worlds.flat_map(stroke_counts => every_sequence(stroke_counts))
}

// Two cylinders' strokes can be put in order, with ties, in 13 ways, and three's in 409.
expect every_sequence([2, 2]).size == 13 and every_sequence([2, 2, 2]).size == 409
