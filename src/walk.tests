import system { FakeDisk }
import ./locations { Stop }
import ./places { Spot }
import ./rules { InvalidRules }
import ./samples { office_rules, utf16 }

with Fs, Disk, FileInfo, FileControl = FakeDisk.new()

const ample = Budget { bytes: 1 << 20, file_bytes: 1 << 20, entries: 1000, numbers: 1000, time: 1m }

fn write(path: Str, text: Str) { Fs.write_file(path, text) }

// Gives each location's path, count of numbers and gap, in the order that they were finished.
fn outline(
  roots: [Path],
  budget: Budget = ample,
  skip: Endings? = none,
) -> List<(Text, Int, Gap?)> {
  survey_folders(roots, office_rules(), budget, skip).locations.map(location => {
    (copy location.path, Int(location.findings.size), location.gap)
  })
}

test "numbers are found in contents and in names, and repeats count once" {
  write("top/P76543219/P12345671.txt", "p 1234 5671, P12345671, P11111110")
  expect outline(["top/"])
    == [("top/P76543219/P12345671.txt", 2, none), ("top/P76543219", 1, none), ("top/", 0, none)]
}

test "a file that several roots lead to is read once" {
  write("top/sub/a", "P12345671")
  file_details.make_symlink("top", "alias")
  roots: List<Path> = each(["top", "top/sub", "alias"], ["top/sub", "alias", "top"])
  expect outline(roots).sum(row => row.1) == 1
}

test "a folder that's reached again is one location, with the numbers of all its names" {
  write("top/P12345671/a", "")
  file_details.make_symlink("top/P12345671", "P76543219")
  expect outline(["P76543219", "top", "./top/"])
    == [("P76543219/a", 0, none), ("P76543219", 2, none), ("top", 0, none)]
  expect outline(["top", "P76543219"])
    == [("top/P12345671/a", 0, none), ("top/P12345671", 2, none), ("top", 0, none)]
}

test "the number in a folder's name is paid for once, and leaves a gap if it can't be" {
  for path in ["top/P12345671/a", "top/z", "P76543219/a"] { write(path, "") }
  expect outline(["top/P12345671", "top"], Budget { ..ample, numbers: 2 }).all(row => row.2 is none)
  expect outline(["top/P12345671", "P76543219"], Budget { ..ample, numbers: 1 }).last()
    == ("P76543219", 0, :stopped(:numbers))
}

test "what isn't read is recorded with its reason" {
  write("outside", "P12345671")
  write("top/denied", "")
  Fs.denied = ["top/denied"]
  file_details.make_symlink("../outside", "top/link")
  file_details.make_pipe("top/pipe", 0o600)
  expect outline(["top", "none", "outside"]) == [
    ("none", 0, :failed(:missing)),
    ("outside", 0, :failed(:not_folder)),
    ("top/denied", 0, :failed(:denied)),
    ("top/link", 0, :link),
    ("top/pipe", 0, :special_file),
    ("top", 0, none),
  ]
}

test "only an ordinary file in a folder is left out, and it needn't be readable" {
  for path in ["top/denied.jpg", "top/folder.jpg/a", "named.jpg"] { write(path, "P12345671") }
  write("top/unreadable.jpg", "")
  file_details.chmod("top/unreadable.jpg", 0)

  // This one can't even be looked up, so nothing says that it's an ordinary file.
  Fs.denied = ["top/denied.jpg"]
  file_details.make_symlink("../named.jpg", "top/link.jpg")
  file_details.make_pipe("top/pipe.jpg", 0o600)
  expect outline(["top", "named.jpg"], skip: Endings.parse("jpg")) == [
    ("named.jpg", 0, :failed(:not_folder)),
    ("top/denied.jpg", 0, :failed(:denied)),
    ("top/folder.jpg/a", 1, none),
    ("top/folder.jpg", 0, none),
    ("top/link.jpg", 0, :link),
    ("top/pipe.jpg", 0, :special_file),
    ("top/unreadable.jpg", 0, :left_out),
    ("top", 0, none),
  ]
}

test "another file system is entered only if it's named" {
  write("top/disk/a", "P12345671")
  Fs.mount("top/disk")
  expect outline(["top"]) == [("top/disk", 0, :other_disk), ("top", 0, none)]
  expect outline(["top", "top/disk"]).filter(row => row.1 > 0 or row.2 is not none)
    == [("top/disk/a", 1, none)]
}

test "when the budget runs out, each unfinished folder says so" {
  write("top/a/1", "P12345671")
  write("top/a/2", "P76543219")
  write("top/b", "P11111110")
  (budget, stop) = each(
    (Budget { ..ample, entries: 2 }, Stop.entries),
    (Budget { ..ample, bytes: 9 }, Stop.bytes),
    (Budget { ..ample, numbers: 1 }, Stop.numbers),
  )

  expect outline(["top"], budget)
    == [("top/a/1", 1, none), ("top/a", 0, :stopped(stop)), ("top", 0, :stopped(stop))]
}

test "a file with more numbers than the budget holds is partly read" {
  write("top/a", "P12345671 P12345671 P76543219")
  expect outline(["top"], Budget { ..ample, numbers: 1 })[0] == ("top/a", 1, :stopped(:numbers))
}

test "whichever call fails, a number is found or a gap is recorded" {
  write("top/sub/a", "line\n".repeat(2_000) + "P12345671")
  Fs.failing_calls = [each(0..30)]
  expect outline(["top"]).any(row => row.1 == 1 or row.2 is not none)
}

const spread: List<Text> = ["top/a", "top/one/a", "top/one/two/a", "top/one/z", "top/z"]

// A gap elsewhere would keep the survey from being clean, but wouldn't say where to look.
fn expect_found_or_under_gap(rows: [(Text, Int, Gap?)], path: Str) {
  expect rows.any(((at, count, gap)) => {
    (at == path and count == 1) or (gap is not none and "{path}/".starts_with("{at}/"))
  })
}

test "a failure leaves a gap on each file that it hid, or on a folder above it" {
  for path in spread { write(path, "P12345671") }
  passing = each(0..=80)
  Fs.failing_calls = [passing]
  rows = outline(["top"])
  for path in spread { expect_found_or_under_gap(rows, path) }

  // This shows that every call has had its turn.
  if passing == 80 { expect not Fs.failing_calls.is_empty() }
}

test "a name that's swapped during the survey doesn't lead it astray" {
  for path in spread { write(path, "P12345671") }
  turn = each(0..=120)
  Fs.simulate_swap_attack("top", turn)
  expect outline(["top"]).all(row => row.0.starts_with("top"))
  if turn == 120 { expect not Fs.was_swapped() }
}

test "a folder that's swapped for another as it's opened has a gap" {
  for path in ["top/a", "other/a"] { write(path, "P12345671") }
  rules = office_rules()
  var walk = Walk { rules, approvals: Approvals.look_up(rules), meter: Meter.start(ample) }
  var location = Location { path: "top", is_folder: true, gap: none }
  expect walk.visit_root("top", folder_metadata("other"), edit location) == :changed
}

// Every kind is approved in top/cases, and national IDs in top/staff too.
fn rules_with_approvals() -> Rules {
  var rules = office_rules()
  for edit kind in rules.kinds { kind.approved.push("top/cases") }
  rules.kinds[1].approved.push("top/staff")
  rules
}

fn stray_counts(root: Path) -> List<(Text, Int)> {
  survey_folders([root], rules_with_approvals(), ample).locations.filter_map(location => {
    count = location.findings.count((_, finding) => finding.weight is not :approved)
    if count > 0 { (copy location.path, count) } else { none }
  })
}

test "an approval covers its own kind, in its own folder and below" {
  for folder in ["cases/2026", "cases-old", "copy/cases", "staff/2026"] {
    write("top/{folder}/a", "P12345671 046454286")
  }

  expect stray_counts("top")
    == [("top/cases-old/a", 2), ("top/copy/cases/a", 2), ("top/staff/2026/a", 1)]
  expect stray_counts("top/staff/2026") == [("top/staff/2026/a", 1)]

  file_details.make_symlink("top/cases/2026", "shortcut")
  root: Path = each("top/cases", "top/cases/2026", "top/staff/../cases", "shortcut")
  expect stray_counts(root).is_empty()
  expect survey_folders([root], rules_with_approvals(), ample).bytes_read == 0
}

test "a hard link to an approved file is a stray copy" {
  write("top/cases/a", "P12345671")
  write("top/staff/b", "")
  file_details.make_hard_link("top/cases/a", "top/a")
  expect stray_counts("top") == [("top/a", 1)]
}

test "an approved folder has to exist" {
  write("top/cases/a", "")
  expect stray_counts("top") fails InvalidRules {
    message: "kinds[1].approved[1] can't be used: no such file or folder",
  }
}

// Gives the spots that were kept for a path, and whether any there weren't.
fn spots_in(path: Str, roots: [Path] = ["top"], limit: Size = 1000) -> (List<Spot>, Bool) {
  for folder in ["cases", "staff"] { write("top/{folder}/empty", "") }
  survey = survey_folders(roots, rules_with_approvals(), ample, places: Places.new(limit))
  places = survey.places else panic("they were asked for")
  location = survey.locations.first_where(each => each.path == path) else panic("it wasn't reached")
  (places.kept_in(location).map(place => place.spot), places.has_unkept_in(location))
}

test "no places are kept unless they're asked for" {
  write("top/a", "P12345671")
  expect survey_folders(["top"], office_rules(), ample).places is none
}

test "lines end at LF, CRLF or a lone CR, in any encoding" {
  text = "P12345671\r\n\ré\u{2028}\u{85}\u{c}P12345671\n\r\u{10a}\u{d0a} P12345671"
  Fs.write_file("top/a", "")
  Fs.files["top/a"] = each(
    concat([text]),
    text.bytes.replace("é", [0xe9]),
    utf16("\u{feff}{text}"),
    utf16("\u{feff}{text}", is_big_endian: true),
  )

  expect spots_in("top/a").0 == [:on_line(1, none), :on_line(3, none), :on_line(5, none)]
}

test "only a one-line cell of a table with one of the rules' words has a column" {
  (text, spot) = each(
    ("name,passport\nAnn,P12345671", Spot.on_line(2, 2)),
    ("name,passport\nP12345671,none", Spot.on_line(2, 1)),
    ("name,notes,invoice\n\"Lee, Ann\",\"a\nb\",P12345671", Spot.on_line(3, 3)),
    ("| passport | name |\n| P12345671 | Ann |", Spot.on_line(2, 2)),
    ("name,passport\nAnn,\"see\nP12345671\"", Spot.on_line(3, none)),
    ("name,passport\nLee,Ann,P12345671", Spot.on_line(2, none)),
    ("name,document\nAnn,P12345671", Spot.on_line(2, none)),
  )

  write("top/a", text)
  expect spots_in("top/a").0 == [spot]
}

test "each occurrence uses up a place, unless it's ignored or approved" {
  write("top/a", "invoice 046454286\nsee P12345672")
  write("top/staff/b", "P12345671\nP12345671\nID 046454286")
  expect spots_in("top/staff/b", limit: 3) == ([:on_line(1, none), :on_line(2, none)], false)
  expect spots_in("top/staff/b", limit: 2) == ([:on_line(1, none)], true)
  expect spots_in("top/staff/b", limit: 1) == ([], true)
  expect spots_in("top/a", limit: 1) == ([:on_line(1, none)], false)
}

test "a folder's name uses up its places once, however often it's reached" {
  write("top/P12345671 P12345671/a", "")
  path: Path = "top/P12345671 P12345671"
  roots: List<Path> = each([path, "top"], ["top", path, path])
  expect spots_in(path.display(), roots, limit: 2) == ([:in_name(0), :in_name(10)], false)
  expect spots_in(path.display(), roots, limit: 1) == ([:in_name(0)], true)
}

test "a link and the folder that it leads to have their own places, though they share a path" {
  write("top/staff/a/b", "")
  file_details.make_symlink("staff/a", "top/046454286")

  // The folder comes first, and has the approvals that the link lacks.
  expect spots_in("top/046454286", ["top/046454286", "top"]) == ([], false)
}
