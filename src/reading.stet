// Reads as much of one file as the budget allows, and says what was left out.
import file_details
import io
import unix { Metadata }
import ./budget { Meter }
import ./decoding { decode, looks_like_text, may_hide_numbers }
import ./locations { Gap }
import ./shapes { is_symbol }

// A file that isn't text costs the budget only its first read.
const first_read_bytes = 8 << 10
const later_read_bytes = 256 << 10

pub data Contents { text: List<u8>, gap: Gap? }

pub fn read_text(file: io.File, edit meter: Meter) -> Contents {
  // With no gap, the text is that of all the file's bytes.
  claim if result.gap is none {
    any read_bytes(_, _, whole) returned none { result.text == decode(whole) }
  }

  // A file that was opened never passes for one that was left out.
  claim result.gap is not some(:left_out)

  var bytes = List<u8>()
  gap = read_bytes(file, edit meter, edit bytes) catch e { Gap.of_failure(e.reason) }
  if gap is some(:not_text) { return Contents { text: [], gap } }

  var text = decode(bytes)
  if gap is none {
    return Contents { gap: if may_hide_numbers(bytes, text) { :encoded_parts } else { none }, text }
  }

  // What's at the cut may be only the beginning of a longer number.
  text.truncate((text.find_last_where(byte => not is_symbol(byte)) else -1) + 1)
  Contents { text, gap }
}

// What was read before a failure stays in `bytes`.
fn read_bytes(file: io.File, edit meter: Meter, edit bytes: List<u8>) -> Gap? {
  // A file only counts as whole if as many bytes were read as it had when it was opened.
  claim if succeeds and result is none {
    any file_details.metadata_of(_) returned metadata { bytes.size >= metadata.size }
  }

  before = file_details.metadata_of(file)
  var progress = meter.read(file, first_read_bytes, edit bytes)
  if not looks_like_text(bytes) { return :not_text }
  while progress is :more {
    if meter.interruption() is some(stop) { return :stopped(stop) }
    progress = meter.read(file, later_read_bytes, edit bytes)
  }

  // A file may end exactly where the budget does. Those in /proc give their size as 0.
  if progress is :no_budget and (bytes.size != before.size or before.size == 0) {
    return if bytes.size == meter.budget.file_bytes { :too_long } else { :stopped(:bytes) }
  }

  if bytes.size < before.size or has_changed(before, file_details.metadata_of(file)) {
    return :changed
  }

  none
}

// A writer can put the modification time back, but not the time of the last change.
pub fn has_changed(before: Metadata, after: Metadata) -> Bool {
  (before.size, before.modified, before.changed) != (after.size, after.modified, after.changed)
}
