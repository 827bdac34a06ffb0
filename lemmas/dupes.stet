part of dupes

// Lemmas about how the contacts that count change with the log.

// A new entry counts if it has no rival. Otherwise it's a dupe, or it turns just that rival into
// one.
pub proof fn one_more_entry(log: [Entry], entry: Entry, rival: Entry?) {
  require has_room_for(log, entry), is_rival_of(log, entry.contact, rival)

  spec after = counting(log + [entry])

  claim is_dupe(log, entry) == (rival is some(first) and comes_first(first, entry))
  claim if rival is none { after == counting(log) + [entry.contact] }
  claim if is_dupe(log, entry) { after == counting(log) }
  claim if rival is some(first) { counting(log).has(first.contact) }
  claim if rival is some(first) and not is_dupe(log, entry) {
    is_permutation(after + [first.contact], counting(log) + [entry.contact])
  }

  dupes_after(log, entry, rival)
  prove if rival is some(first) { log.filter(other => not is_dupe(log, other)).has(first) }
  filter_join(log, [entry], other => not is_dupe(log + [entry], other))
  if rival is some(first) and not is_dupe(log, entry) {
    // The new entry goes on the end, and its rival drops out of the middle.
    kept = log.filter(other => not is_dupe(log + [entry], other)).map(other => other.contact)
    prove after == kept + [entry.contact]
    at = log.find(first) else 0
    drop_one(log, at, other => not is_dupe(log + [entry], other), other => not is_dupe(log, other))
    prove is_permutation(kept + [first.contact], counting(log))
    add_before_last(kept, first.contact, entry.contact, counting(log))
  } else {
    filter_same(log, other => not is_dupe(log + [entry], other), other => not is_dupe(log, other))
  }
}

// A new dupe leaves the other entries as they were.
pub proof fn one_more_dupe(log: [Entry], entry: Entry, band: Band) {
  require is_dupe(log + [entry], entry)
  claim is_dupe(log, entry) and counting(log + [entry]) == counting(log)
  claim dupes_on(log + [entry], band) == dupes_on(log, band) + Int(band == entry.contact.band)

  prove every other in log { is_dupe(log + [entry], other) == is_dupe(log, other) }

  filter_join(log, [entry], other => not is_dupe(log + [entry], other))
  filter_same(log, other => not is_dupe(log + [entry], other), other => not is_dupe(log, other))
}

// What removing an entry does to `counted`, which has the contacts that counted in any order.
pub proof fn counted_after_removal(
  counted: [Contact],
  before: [Entry],
  entry: Entry,
  log: [Entry],
  rival: Entry?,
) {
  require is_permutation(log + [entry], before), is_permutation(counted, counting(before))
  require has_room_for(log, entry), is_rival_of(log, entry.contact, rival)
  claim is_dupe(before, entry) == (rival is some(first) and comes_first(first, entry))
  claim if is_dupe(before, entry) {
    is_permutation(counted, counting(log))
  } else {
    counted.has(entry.contact)
  }

  claim if rival is none {
    is_permutation(less_one(counted, entry.contact), counting(log))
  }

  claim if rival is some(next) and not is_dupe(before, entry) {
    is_permutation(less_one(counted, entry.contact) + [next.contact], counting(log))
  }

  one_more_entry(log, entry, rival)
  counting_ignores_order(log + [entry], before)
}

// Removing an entry that counts takes one contact from its zone, and gives one to its successor's.
pub proof fn one_less_entry(before: [Entry], entry: Entry, log: [Entry], rival: Entry?) {
  require is_permutation(log + [entry], before)
  require has_room_for(log, entry), is_rival_of(log, entry.contact, rival)
  claim every band: Band {
    every zone: Int {
      contacts_in(counting(log), band, zone)
        == contacts_in(counting(before), band, zone)
          + if is_dupe(before, entry) or band != entry.contact.band {
            0
          } else {
            Int(rival is some(next) and next.contact.zone == zone) - Int(entry.contact.zone == zone)
          }
    }
  }

  one_more_entry(log, entry, rival)
  dupes_after(log, entry, rival)
  counting_ignores_order(log + [entry], before)
  scoring.scoring_ignores_order(counting(log + [entry]), counting(before))
  if rival is some(next) and not is_dupe(log, entry) {
    scoring.scoring_ignores_order(
      counting(log + [entry]) + [next.contact],
      counting(log) + [entry.contact],
    )
  }
}

// A log is any one of its entries and the rest, in which that entry's id is free.
pub proof fn one_entry_apart(log: [Entry], at: Int) {
  require has_distinct_ids(log), 0 <= at < log.size

  spec rest = log.without(at)

  claim is_permutation(rest + [log[at]], log)
  claim has_room_for(rest, log[at])
}

proof fn dupes_after(log: [Entry], entry: Entry, rival: Entry?) {
  require has_room_for(log, entry), is_rival_of(log, entry.contact, rival)
  claim is_dupe(log, entry) == (rival is some(first) and comes_first(first, entry))
  claim is_dupe(log + [entry], entry) == is_dupe(log, entry)
  claim every other in log {
    is_dupe(log + [entry], other)
      == (is_dupe(log, other) or (other == rival and not is_dupe(log, entry)))
  }
}

// Two tests that differ only on one entry keep the same contacts, apart from that entry's.
proof fn drop_one(log: [Entry], at: Int, now: fn(Entry) -> Bool, before: fn(Entry) -> Bool) {
  require 0 <= at < log.size, before(log[at]), not now(log[at])
  require every i, entry in log { i == at or now(entry) == before(entry) }
  claim is_permutation(
    log.filter(now).map(entry => entry.contact) + [log[at].contact],
    log.filter(before).map(entry => entry.contact),
  )

  (front, back) = (log[..at], log[at + 1..])
  prove log == front + [log[at]] + back
  filter_same(front, now, before)
  filter_same(back, now, before)
  left = front.filter(now).map(entry => entry.contact)
  right = back.filter(now).map(entry => entry.contact)
  prove log.filter(now).map(entry => entry.contact) == left + right
  prove log.filter(before).map(entry => entry.contact) == left + [log[at].contact] + right
  move_to_end(left, log[at].contact, right)
}

proof fn add_before_last(kept: [Contact], last: Contact, added: Contact, all: [Contact]) {
  require is_permutation(kept + [last], all)
  claim is_permutation(kept + [added] + [last], all + [added])
}

proof fn move_to_end(left: [Contact], contact: Contact, right: [Contact]) {
  claim is_permutation(left + right + [contact], left + [contact] + right)
}

pub proof fn counting_ignores_order(a: [Entry], b: [Entry]) {
  require is_permutation(a, b)
  claim every entry: Entry { is_dupe(a, entry) == is_dupe(b, entry) }
  claim is_permutation(counting(a), counting(b))

  filter_same(b, entry => not is_dupe(a, entry), entry => not is_dupe(b, entry))
  permutation_filter(a, b, entry => not is_dupe(a, entry))
  permutation_map(
    a.filter(entry => not is_dupe(a, entry)),
    b.filter(entry => not is_dupe(a, entry)),
    entry => entry.contact,
  )
}

// Each entry on a band either counts or is a dupe.
pub proof fn entries_add_up(log: [Entry], band: Band) {
  claim log.count(entry => entry.contact.band == band)
    == contacts_on(counting(log), band) + dupes_on(log, band)

  part_adds_up(log, log, band)
}

proof fn part_adds_up(log: [Entry], some_of: [Entry], band: Band) {
  claim some_of.count(entry => entry.contact.band == band)
    == contacts_on(
      some_of.filter(entry => not is_dupe(log, entry)).map(entry => entry.contact),
      band,
    ) + some_of.count(entry => entry.contact.band == band and is_dupe(log, entry))
}

pub proof fn rival_counts(log: [Entry], contact: Contact, rival: Entry?) {
  require is_rival_of(log, contact, rival)
  claim if rival is some(next) { counting(log).has(next.contact) }
  claim if rival is some(next) { is_worked(counting(log), contact.band, next.contact.zone) }
}
