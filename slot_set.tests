test "every slot can be added, and they come out in order" {
  var set = SlotSet.new()
  for slot in reverse 0..slot_count {
    set.add(slot)
    expect set.first() == slot
  }

  for slot in 0..slot_count {
    expect set.first() == slot
    set.remove(slot)
  }

  expect set.first() is none
}

// These lie on both sides of the edges of words.
const edge_slots = [0, 1, 63, 64, 65, 1023, 1024, slot_count - 1]

test "it agrees with a plain Set" (steps: List<(Bool, u8)>) {
  var set = SlotSet.new(), model = Set<Int>()
  for (is_adding, pick) in steps {
    slot = edge_slots[Int(pick) % edge_slots.size]
    if is_adding {
      set.add(slot)
      model.add(slot)
    } else {
      set.remove(slot)
      _ = model.swap_remove(slot)
    }

    expect set.first() == model.keys().min()
  }
}
