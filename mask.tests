fn mask_of(zones: [Zone]) -> Mask {
  var mask = Mask.empty()
  for zone in zones { mask.add(zone) }
  mask
}

test "zone n is bit n - 1, on both sides of the boundary between words" {
  expect mask_of([1]).bits == U128 { low: 1 }
  expect mask_of([64]).bits == U128 { low: 0x8000_0000_0000_0000 }
  expect mask_of([65]).bits == U128 { high: 1 }
  expect mask_of([90]).bits == U128 { high: 0x200_0000 }
}

test "a full mask has 90 zones, and loses just the one that's removed" {
  var mask = Mask.empty()
  for zone in 1..=90 { mask.add(zone) }
  expect mask.count() == 90

  removed = each(1..91)
  mask.remove(removed)
  expect mask.count() == 89
  for zone in 1..=90 { expect mask.has(zone) == (zone != removed) }
}

type Step = add(Zone) | remove(Zone)

test "a mask behaves like a Set" (steps: List<Step>) {
  var mask = Mask.empty(), model = Set<Int>()
  for step in steps {
    match step {
      :add(zone) => {
        mask.add(zone)
        model.add(zone)
      }
      :remove(zone) => {
        mask.remove(zone)
        model.swap_remove(zone)
      }
    }

    expect mask.count() == model.size
  }

  for zone in 1..=90 { expect mask.has(zone) == model.has(zone) }
}
