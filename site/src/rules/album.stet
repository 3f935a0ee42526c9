// The strongest example of each expression that has been seen.
import json { RawJson }
import ./design { Design }
import ./expression { Expression, Reading, Strength, read_eyes }

pub data Entry { snapshot: Design, strength: Strength }

// A map has one entry to a key, so there's no room for a second example. Each entry's name and
// strength are those of the pupils in its own snapshot.
pub type Album { pub readonly entries: Map<Expression, Entry> }
  claim every expression, entry in @entries {
    read_eyes(entry.snapshot.face.eyes) == Reading { expression, strength: entry.strength }
  }

// Only the snapshots are saved. Their names and strengths are worked out again from their pupils.
pub fn Album.of(snapshots: [Design]) -> Album {
  claim every snapshot in snapshots { result.is_at_least(read_eyes(snapshot.face.eyes)) }
  claim every _, entry in result.entries {
    any snapshot in snapshots { identical(entry.snapshot, snapshot) }
  }

  var album = Album { entries: Map() }
  for snapshot in snapshots { album.offer(snapshot) }
  album
}

pub fn Album.snapshots(self) -> List<Design> { @entries.values().map(entry => entry.snapshot) }

// It's 0 for an expression that hasn't been seen.
pub fn Album.best(self, expression: Expression) -> Int { @entries.get(expression)?.strength else 0 }

pub fn Album.wants(self, reading: Reading) -> Bool { reading.strength > @best(reading.expression) }

spec fn Album.is_at_least(self, seen: Reading?) -> Bool {
  reading = seen else return true
  entry = @entries.get(reading.expression) else return false
  entry.strength >= reading.strength
}

// Keeps the snapshot if it's the strongest of its kind so far. In a tie, the older one stays.
pub fn Album.offer(edit self, snapshot: Design) {
  spec seen = read_eyes(snapshot.face.eyes)
  claim @is_at_least(seen)
  claim if old @is_at_least(seen) { identical(self, old self) }
  claim every expression: Expression {
    if seen?.expression == expression and not old @is_at_least(seen) {
      identical(@entries.get(expression)?.snapshot, some(snapshot))
    } else {
      identical(@entries.get(expression), old @entries.get(expression))
    }
  }

  // Nobody loses an expression that they've caught, or has it swapped for a weaker one.
  claim every expression, entry in old @entries { @best(expression) >= entry.strength }

  reading = read_eyes(snapshot.face.eyes) else return
  if @wants(reading) {
    @entries[reading.expression] = Entry { snapshot, strength: reading.strength }
  }
}

// Reads a saved album. If a snapshot is damaged, or of a figure that this version doesn't know,
// the others are read without it.
pub fn read_snapshots(text: Str) -> List<Design>? {
  if json.try_decode<List<Design>>(text) is some(snapshots) { return snapshots }
  items = try json.try_decode<List<RawJson>>(text)
  items.filter_map(item => json.try_decode<Design>(item.text()))
}
