// Keeps a draft within its length limit. Typing is cut short, to `start_that_fits`, and so is a
// message that's loaded. A correction or a label goes in whole if it `fits`, or else not at all.

part of mentions

// Whether there's room for all of `added`, once `removed` bytes have gone.
fn Draft.fits(self, added: Str, removed: Size) -> Bool {
  require removed <= @text.size
  claim result == @has_room_for(@text.size - removed + added.size)

  @room(removed) is not some(room) or added.size <= room
}

// Returns as much of the start of `added` as there's room for, once `removed` bytes have gone.
fn Draft.start_that_fits(self, added: Str, removed: Size) -> Str {
  from added
  require removed <= @text.size
  claim result.bytes == @kept_of(added, removed)

  room = @room(removed) else return added
  start_within(added, room)
}

// How many bytes may take the place of `removed`, or none if there's no limit.
fn Draft.room(self, removed: Size) -> ByteCount? {
  require removed <= @text.size

  left = try @bytes_left()
  left + removed
}

// Str's first_bytes gives the same answer, but doesn't claim the longest, so an importer's release
// couldn't prove this claim of it.
fn start_within(text: Str, room: ByteCount) -> Str {
  from text
  claim result.bytes == text.bytes[..longest_start(text, room)]

  var end = min(text.size, room)
  while not text.is_boundary(end) { end -= 1 }
  text[..end]
}

// Shortens a message until it fits `limit`.
// allow(slow-guard): loading goes through the references anyway.
fn cut_end<Value: Owned>(
  edit text: Text,
  edit references: List<Reference<Value>>,
  limit: ByteCount,
  on_cut: OnCut,
) {
  require references.all(each => text.is_boundary(each.start))
  claim if is_message(old text, old references) {
    is_cut_from(old text, old references, limit, on_cut, text, references)
      and is_message(text, references)
  }

  claim text.size <= limit

  var end = start_within(text, limit).size
  whole = references.partition_point(each => each.end() <= end)
  if on_cut is :remove and references.get(whole) is some(next) { end = min(end, next.start) }
  text.truncate(end)
  references.truncate(whole)
}

// The claims about the limit are written in terms of these definitions, which are never compiled.

spec fn is_within_limit(limit: ByteCount?, size: Int) -> Bool {
  limit is not some(most) or size <= most
}

internal spec fn Draft.has_room_for(self, size: Int) -> Bool { is_within_limit(@max_bytes, size) }

// The size of the longest start of `text` that has only whole characters, and fits in `room`.
spec fn longest_start(text: [u8], room: Int) -> Int {
  opaque

  decreases max(room, 0)
  claim 0 <= result <= min(text.size, max(room, 0)) and (result == 0 or text.is_boundary(result))
  claim every size in 0..=room {
    if text.is_boundary(size) { size <= result }
  }

  claim if text.size <= room { result == text.size }

  if room <= 0 { 0 } else if text.is_boundary(room) { room } else { longest_start(text, room - 1) }
}

// What goes in of `added`, in an edit that removes this many bytes.
spec fn Draft.kept_of(self, added: [u8], removed: Int) -> [u8] {
  limit = @max_bytes else return added
  added[..longest_start(added, limit - (@text.size - removed))]
}

// The message is as much of the start of a whole one as fits, less a cut reference that had to go.
spec fn is_cut_from<Value: Owned>(
  whole: [u8],
  all: [Reference<Value>],
  limit: Int,
  on_cut: OnCut,
  text: [u8],
  references: [Reference<Value>],
) -> Bool {
  end = longest_start(whole, limit)
  kept = references.size
  kept <= all.size
    and identical(references, all[..kept])
    and (every index, each in all { (index < kept) == (each.start + each.label.size <= end) })
    and text
      == whole[
        ..if on_cut is :remove and kept < all.size { min(end, all[kept].start) } else { end }
      ]
}

// It's the same as `other` in everything but its limit.
internal spec fn Draft.is_like(self, other: Draft<Value>) -> Bool {
  identical(self, Draft { ..other, max_bytes: @max_bytes })
}
