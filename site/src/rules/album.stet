// The strongest example of each expression that has been seen.
import json { RawJson }
import ./crowd { Face }
import ./expression { Expression, Reading, Strength, read_eyes }
import ./sighting { Sighting, goes_before, sightings_of }
import ./snapshot { Snapshot }

pub data Entry { snapshot: Snapshot, strength: Strength }

// A snapshot that goes into the album, as the first of its kind or as a better one.
pub data Catch { expression: Expression, is_first: Bool }

// A map has one entry to a key, so there's no room for a second example. Each entry's name and
// strength are those of the pupils in its own snapshot's face.
pub type Album { pub readonly entries: Map<Expression, Entry> }
  claim every expression, entry in @entries {
    read_eyes(entry.snapshot.face.eyes) == Reading { expression, strength: entry.strength }
  }
  // Nobody loses an expression that they've caught, or has it swapped for a weaker one. This binds
  // every method that changes an album, even one that's added later.
  claim every method {
    every expression, entry in old @entries { @best(expression) >= entry.strength }
  }

// Only the snapshots are saved. Their names and strengths are worked out again from their pupils.
pub fn Album.of(snapshots: [Snapshot]) -> Album {
  claim every snapshot in snapshots { result.is_at_least(read_eyes(snapshot.face.eyes)) }
  claim every _, entry in result.entries {
    any snapshot in snapshots { identical(entry.snapshot, snapshot) }
  }

  var album = Album { entries: Map() }
  for snapshot in snapshots { album.offer(snapshot) }
  album
}

pub fn Album.snapshots(self) -> List<Snapshot> {
  claim every _, entry in @entries {
    any snapshot in result { identical(snapshot, entry.snapshot) }
  }

  claim every snapshot in result {
    any _, entry in @entries { identical(snapshot, entry.snapshot) }
  }

  claim result.size == @entries.size

  @entries.values().map(entry => entry.snapshot)
}

// It's 0 for an expression that hasn't been seen.
pub fn Album.best(self, expression: Expression) -> Int { @entries.get(expression)?.strength else 0 }

pub fn Album.wants(self, reading: Reading) -> Bool {
  claim result == not @is_at_least(reading)

  reading.strength > @best(reading.expression)
}

// The catch to show off, if any of these faces beats the album. A first catch goes before a better
// one, and otherwise the strongest goes first.
pub fn Album.news_in(self, faces: [Face]) -> Catch? {
  claim (result is none) == (every face in faces { @is_at_least(read_eyes(face.eyes)) })
  claim if result is some(caught) {
    caught.is_first == not @entries.has(caught.expression) and any seen in sightings_of(faces) {
      seen.reading.expression == caught.expression and @is_best_news(seen, sightings_of(faces))
    }
  }

  sightings = sightings_of(faces)
  if sightings.first_where(it => not @entries.has(it.reading.expression)) is some(seen) {
    return Catch { expression: seen.reading.expression, is_first: true }
  }

  seen = try sightings.first_where(it => @wants(it.reading))
  prove @is_best_news(seen, sightings)
  Catch { expression: seen.reading.expression, is_first: false }
}

spec fn Album.is_best_news(self, shown: Sighting, sightings: [Sighting]) -> Bool {
  is_first = not @entries.has(shown.reading.expression)
  not @is_at_least(shown.reading) and every other in sightings {
    is_other_first = not @entries.has(other.reading.expression)
    @is_at_least(other.reading)
      or (if is_first == is_other_first { not goes_before(other, shown) } else { is_first })
  }
}

spec fn Album.is_at_least(self, seen: Reading?) -> Bool {
  reading = seen else return true
  entry = @entries.get(reading.expression) else return false
  entry.strength >= reading.strength
}

// Keeps the snapshot if it's the strongest of its kind so far. In a tie, the older one stays.
pub fn Album.offer(edit self, snapshot: Snapshot) {
  spec seen = read_eyes(snapshot.face.eyes)
  claim @is_at_least(seen)
  claim if old @is_at_least(seen) { identical(self, old self) }
  claim every expression: Expression {
    if seen?.expression == expression and not old @is_at_least(seen) {
      identical(@entries.get(expression)?.snapshot, some(snapshot))
    } else {
      identical(@entries.get(expression), old @entries.get(expression))
    }
  }

  reading = read_eyes(snapshot.face.eyes) else return
  if @wants(reading) {
    @entries[reading.expression] = Entry { snapshot, strength: reading.strength }
  }
}

// What's to be saved once a frame's snapshots have been offered to the saved album.
pub fn with_offer(saved: [Snapshot], offered: [Snapshot]) -> List<Snapshot> {
  // No catch is lost or swapped for a weaker one, and no new one is missed.
  claim every snapshot in saved { does_justice(result, snapshot) }
  claim every snapshot in offered { does_justice(result, snapshot) }

  // Nothing is made up, and a new one only gets in by beating what was saved.
  claim every kept in result {
    ((any snapshot in offered { identical(kept, snapshot) }) and not does_justice(saved, kept))
      or any snapshot in saved { identical(kept, snapshot) }
  }

  // There's one example to a name.
  claim every later in 0..result.size {
    every earlier in 0..later {
      read_eyes(result[earlier].face.eyes)?.expression
        != read_eyes(result[later].face.eyes)?.expression
    }
  }

  var album = Album.of(saved)
  for at, snapshot in offered {
    invariant every seen in saved { album.is_at_least(read_eyes(seen.face.eyes)) }
    invariant every seen in offered[..at] { album.is_at_least(read_eyes(seen.face.eyes)) }
    invariant every _, entry in album.entries {
      ((any seen in offered { identical(entry.snapshot, seen) })
          and not does_justice(saved, entry.snapshot))
        or any seen in saved { identical(entry.snapshot, seen) }
    }

    album.offer(snapshot)
  }

  album.snapshots()
}

// Whether the list has an example of this snapshot's expression that's at least as strong.
spec fn does_justice(snapshots: [Snapshot], snapshot: Snapshot) -> Bool {
  reading = read_eyes(snapshot.face.eyes) else return true
  any kept in snapshots {
    read_eyes(kept.face.eyes) is some(it)
      and it.expression == reading.expression
      and it.strength >= reading.strength
  }
}

// Reads a saved album. If a snapshot is damaged, or of a figure that this version doesn't know,
// the others are read without it.
pub fn read_snapshots(text: Str) -> List<Snapshot>? {
  // Trying the whole list first also keeps it a saved type, whose changes `stet check` watches.
  if json.try_decode<List<Snapshot>>(text) is some(snapshots) { return snapshots }

  items = try json.try_decode<List<RawJson>>(text)
  items.filter_map(item => json.try_decode<Snapshot>(item.text()))
}
