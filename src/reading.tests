import system { FakeDisk }
import ./budget { Budget }
import ./samples { utf16 }

with Fs, Disk, FileInfo, FileControl = FakeDisk.new()

fn meter_for(bytes: Size, file_bytes: Size) -> Meter {
  Meter.start(Budget { bytes, file_bytes, entries: 1, numbers: 1, time: 1m })
}

fn read_with(edit meter: Meter, contents: [u8]) -> Contents {
  Fs.files["file"] = copy contents
  read_text(io.open("file"), edit meter)
}

test "a file is whole exactly when both limits cover it" {
  (bytes, file_bytes) = (each(1..8), each(1..8))
  var meter = meter_for(bytes, file_bytes)
  contents = read_with(edit meter, "a b\n")
  expect (contents.gap is none) == (min(bytes, file_bytes) >= 4)
  expect meter.bytes_read == min(4, min(bytes, file_bytes))
}

test "a number that the limit cuts short is dropped" {
  var meter = meter_for(100, file_bytes: 12)
  expect read_with(edit meter, "ID 0464542861") == Contents { text: "ID ".bytes, gap: :too_long }
}

test "a long file is read in pieces, and binary data late in it is noticed" {
  var meter = meter_for(1 << 20, 1 << 20)
  text = "line\n".repeat(120_000) + "\u{0}"
  expect read_with(edit meter, text) == Contents { text: text.bytes, gap: :encoded_parts }
}

test "a file that isn't text costs one read" {
  var meter = meter_for(1 << 20, 1 << 20)
  expect read_with(edit meter, List.filled(100_000, u8(0))).gap == :not_text
  expect meter.bytes_read == first_read_bytes
}

test "reading stops when the time is up" {
  var meter =
    Meter.start(Budget { bytes: 1 << 20, file_bytes: 1 << 20, entries: 1, numbers: 1, time: 0s })
  expect read_with(edit meter, "line\n".repeat(10_000)).gap == :stopped(:time)
}

fn read_whole(contents: [u8]) -> Contents {
  var meter = meter_for(1 << 20, 1 << 20)
  read_with(edit meter, contents)
}

test "a mail's part is only whole if its encoding leaves text as it is" (name: Text) {
  first_line = decode(name).cut('\n').0.utf8_lossy()
  encoding = each(first_line, "7bit", " 8BIT ", "binary", "Quoted-Printable", "x-uuencode")
  is_plain = ["7bit", "8bit", "binary"].has(encoding.trim().lower_ascii())
  gap = read_whole("To: Ann\r\nContent-Transfer-Encoding: {encoding}\r\n\r\nHello").gap
  expect (gap is none) == is_plain
}

table Script | text: Str {
  latin      | "Ann, née Lee, 2027-01-09\r\n"
  arabic     | "جواز السفر ٢٠٢٧"
  chinese    | "申请人的护照号码"
  japanese   | "ありがとう、㈱ビザ。"
  korean     | "여권 번호"
  russian    | "паспорт"
  padded     | "佐藤㈱\u{3000}\u{3000}\u{3000}\u{3000}㈀一\n"
  malayalam  | "പാസ്പോർട്ട് ഊ\u{d00}\r\n"
  punjabi    | "ਪਾਸਪੋਰਟ\n"
  rare       | "㐀㔀㘀㜀𠀀😀"
}

test "a UTF-16 file is whole, until a number is added to it in plain text" (
  lines: List<Script>,
  added: Text,
  is_big_endian: Bool,
) {
  var bytes = utf16("\u{feff}" + lines.map(line => line.text).join(""), is_big_endian)
  expect read_whole(bytes).gap is none
  bytes.extend("{added}{each("P12345671", "046 454 286", "12.34.56.78")}")
  expect read_whole(bytes).gap is not none
}

table Spelling | text: Str {
  passport     | "P12345671"
  id           | "046-454-286"
  arabic       | "٠٤٦٤٥٤٢٨٦"
  full_width   | "０４６４５４２８６"
}

type Padding = Int where 0 <= it <= 3

data Line { words: Script, number: Spelling }

fn Line.text(self) -> Text { "{@words.text} {@number.text}\r\n" }

fn expect_all_seen_if_whole(bytes: [u8], lines: [Line]) {
  contents = read_whole(bytes)
  if contents.gap is not none { return }
  var rest = contents.text[..]
  for line in lines {
    after = rest.cut_bytes(decode(line.text())).1
    expect after is not none
    rest = after else panic("the line was found")
  }
}

test "no plain lines hide a line of a UTF-16 file that's whole" (
  lines: List<(Padding?, Line)>,
  is_big_endian: Bool,
) {
  var bytes = utf16("\u{feff}Calls\r\n", is_big_endian)
  for (plain_line, line) in lines {
    if plain_line is some(spaces) { bytes.extend("ok{" ".repeat(spaces)}\r\n") }
    bytes.extend(utf16(line.text(), is_big_endian))
  }

  expect_all_seen_if_whole(bytes, lines.map(line => line.1))
}

test "nor does joining files, in either byte order" (files: List<(Line, Bool)>) {
  bytes = files.flat_map(((line, is_big_endian)) => utf16("\u{feff}{line.text()}", is_big_endian))
  expect_all_seen_if_whole(bytes, files.map(file => file.0))
}

// Most of these change size when they're decoded, and the limit is on the file's own bytes.
table Lead  | text: Str {
  letter    | "a"
  line_feed | "\n"
  crlf      | "\r\n"
  mark      | "\u{feff}"
  wide      | "Ｐ"
  percent   | "%PD"
}

type Leads = List<Lead> where it.size <= 20
type Encoding = utf8 | little_endian | big_endian

fn Encoding.bytes_of(self, text: Str) -> List<u8> {
  if self is :utf8 { copy text.bytes } else { utf16("\u{feff}{text}", self is :big_endian) }
}

test "a file with a PDF's header in its first 1,024 bytes is never whole" (
  leads: Leads,
  encoding: Encoding,
) {
  var head = leads.map(lead => lead.text).join("")
  min_offset = each(0, 1, 1019, 1020, 1022, 1023, 1024)
  while encoding.bytes_of(head).size < min_offset { head.add(" ") }

  bytes = encoding.bytes_of("{head}%PDF-1.4\nP12345671\n")
  expect read_whole(bytes) == match encoding.bytes_of(head).size {
    0 => Contents { text: [], gap: :not_text }
    1..=1023 => Contents { text: decode(bytes), gap: :encoded_parts }
    else => Contents { text: decode(bytes), gap: none }
  }
}

expect read_whole("\n%PDF-1.4\n\u{0}").gap == :not_text
