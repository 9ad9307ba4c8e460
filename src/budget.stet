// The survey's fixed budget. All reading of files goes through the meter here.
import io
import tasks
import ./locations { Stop }

// `numbers` limits memory: it counts each distinct number once for each location that has it.
pub data Budget { bytes: Size, file_bytes: Size, entries: Size, numbers: Size, time: Duration }

pub unique type Meter {
  pub readonly budget: Budget,
  deadline: MonotonicTime,
  pub readonly bytes_read: Size = 0,
  entries: Size = 0,
  numbers: Size = 0,
}
  claim @bytes_read <= @budget.bytes and @entries <= @budget.entries and @numbers <= @budget.numbers

pub fn Meter.start(budget: Budget) -> Meter {
  Meter { budget, deadline: Clock.monotonic() + budget.time }
}

// Returns the reason to stop at once, even in the middle of a file.
pub fn Meter.interruption(self) -> Stop? {
  if not tasks.yield_now() { return :signal }
  if Clock.monotonic() >= @deadline { :time } else { none }
}

// Pays for a look at one more name, or returns the reason that the survey has to end.
pub fn Meter.begin_entry(edit self) -> Stop? {
  if @interruption() is some(stop) { return stop }
  if @bytes_read == @budget.bytes { return :bytes }
  if @numbers == @budget.numbers { return :numbers }
  if @entries == @budget.entries { return :entries }
  @entries += 1
  none
}

// Returns false if there's no room for another number.
pub fn Meter.pay_for_number(edit self) -> Bool {
  if @numbers == @budget.numbers { return false }
  @numbers += 1
  true
}

pub type ReadResult = more | end_of_file | no_budget

// Adds up to `wanted` more bytes of the file to `contents`, which has those read so far.
pub fn Meter.read(edit self, file: io.File, wanted: Size, edit contents: List<u8>) -> ReadResult {
  // The system is never even asked for more than what's left.
  claim before io.File.read_at(_, at, buffer) {
    old @bytes_read + buffer.size <= old @budget.bytes
      and at + buffer.size <= old @budget.file_bytes
  }

  claim io.File.read_at.calls.size <= 1
  claim every io.File.read_at(_, _, _) returned count { @bytes_read == old @bytes_read + count }
  claim @bytes_read - old @bytes_read == contents.size - (old contents).size

  allowed = min(wanted, min(@budget.file_bytes - contents.size, @budget.bytes - @bytes_read))
  if allowed <= 0 { return :no_budget }

  var buffer = List.filled(allowed, u8(0))
  count = file.read_at(contents.size, edit buffer)
  @bytes_read += count
  contents.extend(buffer[..count])
  if count < allowed { :end_of_file } else { :more }
}
