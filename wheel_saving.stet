// Turns a wheel into bytes and back. Inside its envelope, a save has a SavedWheel and then the
// event of each timer, in Stet's binary format.

part of wheel

// Why a save wasn't loaded. A game can only export a failure that's declared in a public module.
pub type BadSave = damaged | newer | too_large | unreadable_event

BadSave is Shown {
  fn text(self) -> Text {
    match self {
      :damaged => "the save is damaged, or isn't a timing wheel's"
      :newer => "the save is from a newer version"
      :too_large => "the saved wheel's capacity is above the limit"
      :unreadable_event => "an event in the save can't be read as this game's type"
    }
  }
}

// Why a wheel wasn't saved: one of its events can be written, but not read back.
pub data UnreadableEvent {}

UnreadableEvent is Shown {
  fn text(self) -> Text {
    "an event couldn't be read back, so the timing wheel wasn't saved"
  }
}

data SavedWheel is Bytes { now: Tick, calendar: SavedCalendar, serials: SavedSerials }

// Returns bytes that `load` makes into a wheel which plays on just as this one would. It fails if
// an event is nested too deeply to be written, or can't be read back.
pub fn Wheel.save<T: Owned + Bytes<Anywhere>>(self) -> List<u8> fails TooDeep | UnreadableEvent {
  claim if succeeds { envelope.has_capacity(result, @capacity()) }

  saved = SavedWheel { now: @now, calendar: @calendar.saved(@now), serials: @serials.saved() }
  var save = envelope.begin(u32(@capacity()))
  bytes.encode_to(saved, edit save)
  for record in saved.calendar.records {
    invariant envelope.has_capacity(save, @capacity())

    if @records()[record.index].event is some(event) { write_event(event, edit save) }
  }

  envelope.seal(save)
}

// Appends an event, and reads it back as `load` will. A type's reader can refuse what its writer
// wrote, and only reading finds that out.
fn write_event<T: Owned + Bytes<Anywhere>>(event: T, edit save: List<u8>)
    fails TooDeep | UnreadableEvent {
  claim save.starts_with(old save)

  var at = save.size
  bytes.encode_deep_to(event, edit save)
  if bytes.try_decode_at<T>(save, edit at) is none or at != save.size { fail UnreadableEvent {} }
}

// Makes a wheel from a save. It owns the handles that were given out before the save. One whose
// capacity is above `max_capacity` is refused before anything is allocated. That limit doesn't
// cover what events hold. README.md says how to bound that, and which types are too wide to load.
pub fn Wheel.load<T: Owned + Bytes<Anywhere>>(
  save: [u8],
  max_capacity: Int = Int.max_value(),
) -> Wheel<T> fails BadSave {
  claim if succeeds { result.capacity() <= max_capacity }
  claim if succeeds { envelope.has_capacity(save, result.capacity()) }

  (version, capacity, contents) = envelope.open(save, max_capacity) catch reason {
    match reason {
      :damaged => fail :damaged
      :newer => fail :newer
      :too_large => fail :too_large
    }
  }

  Wheel<T>.from_contents(version, capacity, contents)
}

// Fails unless the contents describe a sound wheel, with nothing left over.
fn Wheel.from_contents<T: Owned + Bytes<Anywhere>>(
  version: u32,
  capacity: u32,
  contents: [u8],
) -> Wheel<T> fails BadSave {
  claim if succeeds { result.capacity() == capacity }

  var at = 0
  saved = bytes.try_decode_at<SavedWheel>(contents, edit at) else fail :damaged
  if saved.calendar.records.size > capacity { fail :damaged }

  // Version 1 only differs in having every record, even those that were never used.
  if version == 1 and saved.calendar.records.size < capacity { fail :damaged }

  now = saved.now
  serials = Serials.restore(capacity, saved.serials) else fail :damaged
  var calendar = Calendar<T>.without_timers(capacity, saved.calendar, now) else fail :damaged
  for count, timer in saved.calendar.timers {
    invariant calendar.is_ready(now) and calendar.lists.records.size == capacity + 1
    invariant count + calendar.lists.free_count() == capacity
    invariant every index: u32 {
      if calendar.is_waiting(index)
          and calendar.lists.records[index].stamp.generation() == worn_out {
        serials.is_numbered(index)
      }
    }

    // The checksum was right, so another version of the game may well have written this event.
    event = bytes.try_decode_at<T>(contents, edit at) else fail :unreadable_event
    if not calendar.can_put_back(timer, now) { fail :damaged }
    index = calendar.put_back(timer, now, event)

    // With no number, a worn-out record's timer would have no handle.
    is_worn_out = calendar.lists.records[index].stamp.generation() == worn_out
    if is_worn_out and serials.holder(serials.latest_of(index)) != index { fail :damaged }
  }

  if at != contents.size { fail :damaged }
  Wheel { now, size: saved.calendar.timers.size, calendar, serials }
}
