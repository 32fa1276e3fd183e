import ./record { worn_out }

// Has each record wear out on one of its next few timers.
pub fn age<T: Owned>(edit calendar: Calendar<T>) {
  for index in 0..calendar.lists.records.size {
    calendar.lists.stamp(u32(index), 0, false, worn_out - 1 - index % 3)
  }
}
