test "every slot can be added, and they come out in order from any start" {
  start = each(0, 1, 700, slots_per_wheel - 1)
  var set = SlotSet.new()
  for steps in reverse 0..slots_per_wheel {
    set.add((start + steps) % slots_per_wheel)
    expect set.steps_from(start) == steps
  }

  for steps in 0..slots_per_wheel {
    expect set.steps_from(start) == steps
    set.remove((start + steps) % slots_per_wheel)
  }

  expect set.steps_from(start) is none
}

// These lie on both sides of the edges of words.
const edge_slots = [0, 1, 63, 64, 65, 511, 512, slots_per_wheel - 1]

test "it agrees with a plain Set" (steps: List<(Bool, u8)>) {
  var set = SlotSet.new(), model = Set<Int>()
  for (is_adding, pick) in steps {
    slot = edge_slots[Int(pick) % edge_slots.size]
    if is_adding {
      set.add(slot)
      model.add(slot)
    } else {
      set.remove(slot)
      _ = model.swap_remove(slot)
    }

    for start in edge_slots {
      expect set.has(start) == model.has(start)
      distances = model.keys().map(member => (member - start).floor_mod(slots_per_wheel))
      expect set.steps_from(start) == distances.min()
    }
  }
}
