// The entries for one station on one band, of which the first is the one that counts.
import ./contact { Entry }
import ./dupes { comes_first }

// Says whether a counts in preference to b, if they're for the same station on the same band.
pub fn outranks(a: Entry, b: Entry) -> Bool {
  claim result == comes_first(a, b)

  rank_of(a) < rank_of(b)
}

fn rank_of(entry: Entry) -> (Int, Int, Int, Int, Int) {
  contact = entry.contact
  (contact.call?.time else 0, -Int(contact.points), contact.zone, contact.country else 0, entry.id)
}

// Adding or removing an entry takes logarithmic time on average, however many dupes a station has.
// A SortedMap would do that too, but its `put` doesn't pass `must not panic`.
pub type Ranking {
  // This is kept apart, so that a station with no dupes allocates nothing.
  pub readonly first: Entry?,
  dupes: Set<Entry>,
  // The dupes, best first. A Heap can't remove from its middle, so it may also have entries that
  // have left `dupes`, which are skipped when they come up.
  queue: Heap<Entry>,
}
  claim every dupe in @dupes {
    @first is some(first) and dupe != first and not comes_first(dupe, first)
  }
  claim every dupe in @dupes { @queue.items().has(dupe) }
  claim is_heap(@queue.items(), outranks)

pub fn Ranking.new() -> Ranking {
  claim result.first is none

  Ranking { first: none, dupes: Set(), queue: Heap() }
}

pub fn Ranking.add(edit self, entry: Entry) {
  proved require not @has(entry)
  claim every other: Entry { @has(other) == (other == entry or (old self).has(other)) }

  var dupe = entry
  if @first is not some(first) {
    @first = entry
    return
  }

  if outranks(entry, first) { (@first, dupe) = (entry, first) }
  @dupes.add(dupe)
  @queue.push(dupe, outranks)
}

pub fn Ranking.remove(edit self, entry: Entry) {
  claim every other: Entry { @has(other) == (other != entry and (old self).has(other)) }

  if @first != entry {
    @dupes.swap_remove(entry)

    // Without this, logging and removing dupes over and over would fill the memory.
    if @queue.size > 2 * @dupes.size { @queue = Heap.of(@dupes.keys(), outranks) }
    return
  }

  while @queue.pop(outranks) is some(next) {
    if @dupes.swap_remove(next) {
      @first = next
      return
    }
  }

  @first = none
}

pub spec fn Ranking.has(self, entry: Entry) -> Bool { @first == entry or @dupes.has(entry) }
