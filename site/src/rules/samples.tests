// Sequences for the tests of the rules.
import ./sequence { End, Sequence, Track }

// There are few times to choose from, so that strokes often share a step.
type Time = Int where 0 <= it <= 11

pub data Row { home: End, times: (Time, Time, Time, Time), is_repeated: Bool }

// Any generated rows make a sequence, once their times are sorted and pushed apart.
pub fn sequence_from(first: Row, others: [Row]) -> Sequence {
  var tracks: List<Track> = [track_from(first)]
  for row in others[..min(others.size, 4)] { tracks.push(track_from(row)) }
  Sequence.of(tracks) else panic("well-formed tracks were refused")
}

fn track_from(row: Row) -> Track {
  (a, b, c, d) = row.times
  chosen: List<Int> = if row.is_repeated { [a, b, c, d] } else { [a, b] }
  var times = chosen.sorted()
  for at in 1..times.size { times[at] = max(times[at], times[at - 1] + 1) }
  Track { tool: :clamp, home: row.home, times }
}
