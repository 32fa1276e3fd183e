// Turns a wheel into bytes and back. Inside its envelope, a save has a SavedWheel and then the
// event of each timer, in Stet's binary format.

part of wheel

// Why a save wasn't loaded. A game can only export a failure that's declared in a public module.
pub type BadSave = damaged | newer | too_large | unreadable_event

BadSave is Shown {
  fn text(self) -> Text {
    match self {
      :damaged => "the save is damaged, or isn't a timing wheel's"
      :newer => "the save is from a newer version"
      :too_large => "the saved wheel's capacity is above the limit"
      :unreadable_event => "an event in the save can't be read as this game's type"
    }
  }
}

// Why a wheel wasn't saved: one of its events can be written, but not read back.
pub data UnreadableEvent {}

UnreadableEvent is Shown {
  fn text(self) -> Text {
    "an event couldn't be read back, so the timing wheel wasn't saved"
  }
}

data SavedWheel is Bytes { now: Tick, calendar: SavedCalendar, serials: SavedSerials }

// Returns bytes that `load` makes into a wheel which plays on just as this one would. It fails if
// an event is nested too deeply to be written, or can't be read back.
pub fn Wheel.save<T: Owned + Bytes<Anywhere>>(self) -> List<u8> fails TooDeep | UnreadableEvent {
  claim if succeeds { envelope.has_capacity(result, @capacity()) }

  saved = SavedWheel { now: @now, calendar: @calendar.saved(@now), serials: @serials.saved() }
  var save = envelope.begin(u32(@capacity()))
  bytes.encode_to(saved, edit save)
  for record in saved.calendar.records {
    invariant envelope.has_capacity(save, @capacity())

    if @records()[record.index].event is some(event) { write_event(event, edit save) }
  }

  envelope.seal(save)
}

// Appends an event, and reads it back as `load` will. A type's reader can refuse what its writer
// wrote, and only reading finds that out.
fn write_event<T: Owned + Bytes<Anywhere>>(event: T, edit save: List<u8>)
    fails TooDeep | UnreadableEvent {
  claim save.starts_with(old save)

  var at = save.size
  bytes.encode_deep_to(event, edit save)
  if bytes.try_decode_at<T>(save, edit at) is none or at != save.size { fail UnreadableEvent {} }
}

// Makes a wheel from a save. It owns the handles that were given out before the save. One whose
// capacity is above `max_capacity` is refused before anything is allocated. That limit doesn't
// cover what events hold. README.md says how to bound that, and which types are too wide to load.
pub fn Wheel.load<T: Owned + Bytes<Anywhere>>(
  save: [u8],
  max_capacity: Int = Int.max_value(),
) -> Wheel<T> fails BadSave {
  claim if succeeds { result.capacity() <= max_capacity }
  claim if succeeds { envelope.has_capacity(save, result.capacity()) }

  (version, capacity, contents) = envelope.open(save, max_capacity) catch reason {
    match reason {
      :damaged => fail :damaged
      :newer => fail :newer
      :too_large => fail :too_large
    }
  }

  Wheel<T>.from_contents(version, capacity, contents)
}

// Fails unless the contents describe a sound wheel, with nothing left over.
fn Wheel.from_contents<T: Owned + Bytes<Anywhere>>(
  version: u32,
  capacity: u32,
  contents: [u8],
) -> Wheel<T> fails BadSave {
  claim if succeeds { result.capacity() == capacity }

  var at = 0
  saved = bytes.try_decode_at<SavedWheel>(contents, edit at) else fail :damaged
  if not is_record_count_right(version, capacity, saved.calendar.records.size) { fail :damaged }

  var wheel = Wheel<T>.without_timers(capacity, saved) else fail :damaged
  for timer in saved.calendar.timers {
    invariant wheel.capacity() == capacity

    // The checksum was right, so another version of the game may well have written this event.
    event = bytes.try_decode_at<T>(contents, edit at) else fail :unreadable_event
    if not wheel.can_put_back(timer) { fail :damaged }
    wheel.put_back(timer, event)
  }

  if at != contents.size { fail :damaged }
  wheel
}

// Whether a save of some version and capacity may have this many records. Version 1 only differs
// from version 2 in having every record, even those that were never used.
fn is_record_count_right(version: u32, capacity: u32, record_count: Size) -> Bool {
  if version == 1 { record_count == capacity } else { record_count <= capacity }
}

// Makes a saved wheel without its timers, which the caller then puts back in order.
fn Wheel.without_timers(capacity: u32, saved: SavedWheel) -> Wheel<T>? {
  require saved.calendar.records.size <= capacity
  claim if result is some(wheel) { wheel.capacity() == capacity }

  serials = try Serials.restore(capacity, saved.serials)
  calendar = try Calendar<T>.without_timers(capacity, saved.calendar, saved.now)
  Wheel { now: saved.now, size: 0, calendar, serials }
}

// Whether a saved timer would fire on its due tick, and would have a handle.
fn Wheel.can_put_back(self, timer: SavedTimer) -> Bool {
  if not @calendar.can_put_back(timer, @now) { return false }

  // A worn-out record's timer only has a handle if the save gave that record a serial number.
  index = @calendar.lists.first_free
  @records()[index].stamp.generation() < worn_out
    or @serials.holder(@serials.latest_of(index)) == index
}

fn Wheel.put_back(edit self, timer: SavedTimer, take event: T) {
  proved require @can_put_back(timer)
  claim @capacity() == (old self).capacity()

  @calendar.put_back(timer, @now, event)
  @size += 1
}
