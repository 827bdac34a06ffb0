// A set of zones, held in 128 bits.
import u128 { U128 }

// The ITU divides the world into 90 zones, which is the most that any contest uses.
pub const max_zones = 90

// The number of zones that don't fit in a mask's low word.
const high_zone_count = max_zones - 64

pub type Zone = Int where 1 <= it <= max_zones

// Zone n is bit n - 1, counting from the lowest, and no higher bit is ever set.
pub type Mask { pub readonly bits: U128 }
  claim @bits.high < 1 << high_zone_count

pub fn Mask.empty() -> Mask {
  claim every zone: Int { not result.has_bit_for(zone) }

  Mask { bits: u128.zero }
}

pub fn Mask.has(self, zone: Zone) -> Bool {
  claim result == @has_bit_for(zone)

  @bits.bit_and(bit_of(zone)) != u128.zero
}

// Returns the number of zones in the mask.
pub fn Mask.count(self) -> Int {
  claim result == @zones_set()

  proof ones_are_zones(self)
  @bits.count_ones()
}

// Lists the zones from 1 to last that aren't in the mask, lowest first.
pub fn Mask.missing_up_to(self, last: Zone) -> List<Zone> {
  claim every zone: Zone {
    result.has(zone) == (zone <= last and not @has_bit_for(zone))
  }

  claim every i in 1..result.size { result[i - 1] < result[i] }

  var missing = List<Zone>()
  for zone in 1..last + 1 {
    if not @has(zone) { missing.push(zone) }
  }

  missing
}

pub fn Mask.add(edit self, zone: Zone) {
  claim every other: Int {
    @has_bit_for(other) == (other == zone or (old self).has_bit_for(other))
  }

  claim @zones_set() == (old self).zones_set() + Int(not (old self).has_bit_for(zone))

  @bits = @bits.bit_or(bit_of(zone))
  proof counts_differ_by_zone(old self, self, zone)
}

pub fn Mask.remove(edit self, zone: Zone) {
  claim every other: Int {
    @has_bit_for(other) == (other != zone and (old self).has_bit_for(other))
  }

  claim @zones_set() == (old self).zones_set() - Int((old self).has_bit_for(zone))

  @bits = @bits.bit_and(bit_of(zone).bit_not())
  proof counts_differ_by_zone(old self, self, zone)
}

fn bit_of(zone: Zone) -> U128 {
  claim result
    == if zone <= 64 {
      U128 { low: u64(1) << (zone - 1) }
    } else {
      U128 { high: u64(1) << (zone - 65) }
    }

  U128 { low: 1 }.shl(zone - 1)
}

// The rest of this file is for the claims, and is never compiled.

pub spec fn all_zones() -> List<Int> { range_list(1, max_zones + 1) }

pub spec fn Mask.has_bit_for(self, zone: Int) -> Bool {
  has_bit(@bits.low, zone - 1) or has_bit(@bits.high, zone - 65)
}

pub spec fn Mask.zones_set(self) -> Int { all_zones().count(zone => @has_bit_for(zone)) }

proof fn ones_are_bits(word: u64) {
  claim word.count_ones() == range_list(0, 64).count(k => has_bit(word, k))
}

proof fn count_low_zones(mask: Mask, n: Int) {
  require 0 <= n <= 64
  claim range_list(1, n + 1).count(zone => mask.has_bit_for(zone))
    == range_list(0, n).count(k => has_bit(mask.bits.low, k))

  if n > 0 { count_low_zones(mask, n - 1) }
}

proof fn count_high_zones(mask: Mask, n: Int) {
  require 0 <= n
  claim range_list(1, n + 65).count(zone => mask.has_bit_for(zone))
    == mask.bits.low.count_ones() + range_list(0, n).count(k => has_bit(mask.bits.high, k))

  if n > 0 {
    count_high_zones(mask, n - 1)
  } else {
    count_low_zones(mask, 64)
    ones_are_bits(mask.bits.low)
  }
}

proof fn ones_of_short_word(word: u64) {
  require word < 1 << high_zone_count
  claim word.count_ones() == range_list(0, high_zone_count).count(k => has_bit(word, k))
}

// A mask's population count is the number of zones in it. It's proved a word at a time.
proof fn ones_are_zones(mask: Mask) {
  claim mask.bits.count_ones() == mask.zones_set()

  count_high_zones(mask, high_zone_count)
  ones_of_short_word(mask.bits.high)
}

proof fn counts_differ_by_zone(a: Mask, b: Mask, zone: Zone) {
  require every other: Int {
    other == zone or a.has_bit_for(other) == b.has_bit_for(other)
  }

  claim a.zones_set() - Int(a.has_bit_for(zone)) == b.zones_set() - Int(b.has_bit_for(zone))

  count_differs_at(all_zones(), zone - 1, z => a.has_bit_for(z), z => b.has_bit_for(z))
}
