import ./record { worn_out }

// Has each record wear out on one of its next few timers.
pub fn age<T: Owned>(edit calendar: Calendar<T>) {
  age_first(edit calendar, calendar.lists.records.size - 1)
}

pub fn age_first<T: Owned>(edit calendar: Calendar<T>, last_index: Size) {
  for index in 0..=last_index {
    calendar.lists.stamp(u32(index), 0, false, worn_out - 1 - index % 3)
  }
}
