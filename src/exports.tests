import ./cleanup { cleanup_list }
import ./locations { Finding }

fn file(numbers: [Int], layout: Text? = none) -> Location {
  var location = Location { path: "a", is_folder: false, gap: none, layout }
  for number in numbers {
    location.note(NumberId(number), Finding { kind: 0, weight: :likely })
  }

  location
}

fn exports_of(files: [Location]) -> List<Export> { group_by_export(files, cleanup_list(files)) }

test "extracts of one export are grouped, even if they share nothing with each other" {
  expect exports_of([file([1, 2, 3, 4, 5, 6]), file([1, 2, 3, 9]), file([4, 5, 6])]) == [
    Export {
      first: 0,
      links: [
        Link { item: 1, source: 0, evidence: :shared_numbers(3) },
        Link { item: 2, source: 0, evidence: :shared_numbers(3) },
      ],
    },
  ]
}

test "so is an extract of the rows that a later export added" {
  expect exports_of([file([1, 2, 3, 4, 5, 6, 7]), file([5, 6, 7, 8, 9, 10]), file([8, 9, 10])]) == [
    Export {
      first: 0,
      links: [
        Link { item: 1, source: 0, evidence: :shared_numbers(3) },
        Link { item: 2, source: 1, evidence: :shared_numbers(3) },
      ],
    },
  ]
}

test "a small overlap is no evidence" {
  expect exports_of([file([1, 2]), file([1, 2])]).is_empty()
  expect exports_of([file([1, 2, 3, 4, 5, 6, 7]), file([1, 2, 3, 11, 12, 13, 14])]).is_empty()
}

test "pages with the same headings are grouped, along with their extracts" {
  pages = [
    file([1, 2, 3, 4], "a,b,c"),
    file([5, 6, 7], "a,b,c"),
    file([5, 6, 7]),
    file([8], "a,c,b"),
  ]
  expect exports_of(pages) == [
    Export {
      first: 0,
      links: [
        Link { item: 1, source: 0, evidence: :same_headings },
        Link { item: 2, source: 1, evidence: :shared_numbers(3) },
      ],
    },
  ]
}

type SmallNumber = Int where 0 <= it < 8

test "a file is in at most one group, and the evidence is true" (
  contents: List<List<SmallNumber>>,
) {
  files = contents.map(numbers => file(numbers.map(number => Int(number))))
  items = cleanup_list(files)
  var grouped = Set<Size>()
  for export in exports_of(files) {
    expect grouped.add(export.first)
    for link in export.links {
      expect grouped.add(link.item)
      (own, other) = (contents[items[link.item].location], contents[items[link.source].location])
      expect link.evidence == :shared_numbers(Set.of(own).count(number => other.has(number)))
    }
  }
}

// A run of a register's rows.
data Extract { first: SmallNumber, count: SmallNumber }
type Extracts = List<Extract> where it.size <= 6

test "a file is linked exactly if it shares enough with one above it" (extracts: Extracts) {
  files = extracts.map(extract => file(List.filled_by(extract.count, row => extract.first + row)))
  items = cleanup_list(files)
  linked = exports_of(files).flat_map(export => export.links.map(link => link.item))
  for index, item in items {
    expect linked.has(index) == items[..index].any(above => {
      shared = item.numbers.count((number, _) => above.numbers.has(number))
      shared >= 3 and 2 * shared >= item.numbers.size
    })
  }
}
