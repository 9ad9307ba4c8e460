// Recognizes stray files that were derived from the same export.
import ./cleanup { Item }
import ./locations { Location }
import ./numbers { NumberId }

// Two files can share an applicant or two by chance.
const min_shared_numbers = 3

// A number that's in this many unrelated files, such as a specimen, says nothing about their
// origin. Passing over it also keeps the comparison from taking quadratic time.
const max_sources_per_number = 100

pub type Evidence = shared_numbers(Int) | same_headings

// `item` resembles `source`, which is higher on the cleanup list. Both are indexes in that list.
pub data Link { item: Size, source: Size, evidence: Evidence }

// `first` is the group's file with the most numbers.
pub data Export { first: Size, links: List<Link> }

// `items` is the cleanup list, so a file comes after any that it could be an extract of.
pub fn group_by_export(locations: [Location], items: [Item]) -> List<Export> {
  // Derived files are kept apart, so that many versions of one export don't pass for unrelated
  // ones.
  var originals_with = Map<NumberId, List<Size>>(), derived_with = Map<NumberId, List<Size>>()
  var first_with_layout = Map<Text, Size>()
  var first_of = List<Size>(), links_of = Map<Size, List<Link>>()
  for index, item in items {
    var link =
      link_by_numbers(index, item, originals_with) else link_by_numbers(index, item, derived_with)

    // A file that adds no number to its source is never a better source than that one.
    if link?.evidence != :shared_numbers(item.numbers.size) {
      edit sources_of = if link is none { originals_with } else { derived_with }
      for number, _ in item.numbers { sources_of.get_or_insert(number, []).push(index) }
    }

    if locations[item.location].layout is some(layout) {
      source = first_with_layout.get_or_insert(layout, index)
      if link is none and source != index {
        link = Link { item: index, source, evidence: :same_headings }
      }
    }

    first = if link is some(found) { first_of[found.source] } else { index }
    first_of.push(first)
    if link is some(found) { links_of.get_or_insert(first, []).push(found) }
  }

  links_of.map((first, links) => Export { first, links }).sorted_by(export => export.first)
}

// A file is derived from the source that has the most of its numbers, if that's at least half.
fn link_by_numbers(index: Size, item: Item, sources_of: Map<NumberId, List<Size>>) -> Link? {
  var shared = Map<Size, Int>()
  for number, _ in item.numbers {
    sources = sources_of.get(number) else continue
    if sources.size >= max_sources_per_number { continue }
    for source in sources { shared.increment(source) }
  }

  best = try shared.entry_list().min_by(entry => (-entry.value, entry.key))
  if best.value < min_shared_numbers or 2 * best.value < item.numbers.size { return none }
  Link { item: index, source: best.key, evidence: :shared_numbers(best.value) }
}
