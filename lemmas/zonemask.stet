part of zonemask

// Lemmas for the proofs of a scoreboard's calls.

// The log has just the map's entries, each of them once.
proof fn log_matches_map(contacts: Map<Int, Contact>) {
  claim has_distinct_ids(entries_in(contacts))
  claim every entry in entries_in(contacts) { contacts.get(entry.id) == entry.contact }
  claim every id, contact in contacts { entries_in(contacts).has(Entry { id, contact }) }
}

spec fn entries_besides(contacts: Map<Int, Contact>, id: Int) -> List<Entry> {
  at = contacts.position(id) else return entries_in(contacts)
  entries_in(contacts).without(at)
}

// Before and after a correction, the log is that one entry and the same others.
proof fn one_contact_replaced(
  before: Map<Int, Contact>,
  after: Map<Int, Contact>,
  id: Int,
  previous: Contact,
  contact: Contact,
) {
  // A proof's Ints have no limits, and importers can only assume this if it states the code's.
  require Int.min_value() <= id <= Int.max_value()
  require before.get(id) == previous, after.get(id) == contact, after.keys() == before.keys()
  require every other: Int { other == id or after.get(other) == before.get(other) }

  spec rest = entries_besides(before, id)

  claim has_room_for(rest, Entry { id, contact })
  claim is_permutation(rest + [Entry { id, contact: previous }], entries_in(before))
  claim is_permutation(rest + [Entry { id, contact }], entries_in(after))

  at = before.position(id) else 0
  prove entries_in(after) == entries_in(before).with_item_at(at, Entry { id, contact })
  prove entries_in(after).without(at) == rest
  dupes.one_entry_apart(entries_in(after), at)
}

// What logging an entry would score, in each of the cases that `quote` tells apart.
spec fn quote_is_right(counted: [Contact], log: [Entry], entry: Entry, rival: Entry?) -> Bool {
  before = score_of(counting(log))
  after = score_of(counting(log + [entry]))
  score_of(counted) == before
    and if rival is some(first) {
      if comes_first(first, entry) {
        after == before
      } else {
        takes_over(log, entry)
          and after == score_of(less_one(counted, first.contact) + [entry.contact])
          and (first.contact != entry.contact or after == before)
      }
    } else {
      after == score_of(counted + [entry.contact])
    }
}

proof fn quote_by_case(counted: [Contact], log: [Entry], entry: Entry, rival: Entry?) {
  require has_room_for(log, entry), is_rival_of(log, entry.contact, rival)
  require is_permutation(counted, counting(log))
  claim quote_is_right(counted, log, entry, rival)

  dupes.one_more_entry(log, entry, rival)
  scoring.scoring_ignores_order(counted, counting(log))
  if rival is some(first) {
    if not comes_first(first, entry) {
      rest = less_one(counted, first.contact)
      scoring.scoring_ignores_order(rest + [first.contact], counted)
      scoring.scoring_ignores_order(rest + [entry.contact], counting(log + [entry]))
    }
  } else {
    scoring.scoring_ignores_order(counted + [entry.contact], counting(log + [entry]))
  }
}
