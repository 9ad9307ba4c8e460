// Decides which numbers count, ranks the locations, and gives the survey's verdict.
import ./finder { Weight }
import ./locations { Finding, Location }
import ./numbers { NumberId }

// A location on the cleanup list, by its index, with the numbers that count there.
pub data Item { location: Size, numbers: Map<NumberId, Finding>, likely_count: Int }

pub type Verdict = clean | numbers_found | incomplete

// A number is confirmed if it's likely anywhere. That catches a column that was copied without its
// heading, and a passport number that was reused as an invoice number.
table final_weight(weight: Weight, is_likely_anywhere: Bool) -> Weight {
  :possible  | true => :likely
  :set_aside | true => :possible
  _          | _    => weight
}

fn counts(weight: Weight) -> Bool { weight is :possible | :likely }

spec fn is_confirmed(locations: [Location], number: NumberId) -> Bool {
  any location in locations {
    location.findings.get(number) is some(finding) and finding.weight is :likely
  }
}

fn confirmed_numbers(locations: [Location]) -> Set<NumberId> {
  claim every number: NumberId { result.has(number) == is_confirmed(locations, number) }

  var confirmed = Set<NumberId>()
  for location in locations {
    for number, finding in location.findings {
      if finding.weight is :likely { confirmed.add(number) }
    }
  }

  confirmed
}

fn stray_numbers(location: Location, confirmed: Set<NumberId>) -> Map<NumberId, Finding> {
  claim every number: NumberId {
    result.has(number)
      == (location.findings.get(number) is some(finding)
        and (finding.weight is :possible | :likely
          or (finding.weight is :set_aside and confirmed.has(number))))
  }

  var stray = Map<NumberId, Finding>()
  for number, finding in location.findings {
    weight = final_weight(finding.weight, confirmed.has(number))
    if counts(weight) { stray[number] = Finding { ..finding, weight } }
  }

  stray
}

spec fn has_stray_number(location: Location) -> Bool {
  any _, finding in location.findings { finding.weight is :possible | :likely }
}

// Whether a number belongs in the count of one of the locations.
spec fn is_stray(locations: [Location], location: Location, number: NumberId) -> Bool {
  location.findings.get(number) is some(finding) and match finding.weight {
    :possible | :likely => true
    :set_aside => is_confirmed(locations, number)
    :approved => false
  }
}

// The verdict that a survey with these locations calls for.
pub spec fn due_verdict(locations: [Location]) -> Verdict {
  if any location in locations { has_stray_number(location) } { return :numbers_found }
  if any location in locations { location.gap is not none } { :incomplete } else { :clean }
}

// Ties go to the location with more likely numbers, and then to the one that was reached first.
pub fn cleanup_list(locations: [Location]) -> List<Item> {
  // Those with the most distinct numbers come first.
  claim every rank in 1..result.size { result[rank - 1].numbers.size >= result[rank].numbers.size }

  // Nobody is sent to remove a number that isn't there, or that's where it belongs.
  claim every item in result {
    item.location < locations.size and item.numbers.size > 0 and every number, _ in item.numbers {
      locations[item.location].findings.get(number) is some(finding)
        and finding.weight is not :approved
    }
  }

  // Each count is of exactly the stray numbers, so an invoice number only gets in if it's
  // confirmed.
  claim every item in result {
    item.location < locations.size and every number: NumberId {
      item.numbers.has(number) == is_stray(locations, locations[item.location], number)
    }
  }

  // Each location with a stray number is listed, even if all that it has is a confirmed one.
  claim every index, location in locations {
    every number, _ in location.findings {
      if is_stray(locations, location, number) {
        any item in result { item.location == index }
      }
    }
  }

  claim result.is_empty() == (due_verdict(locations) is not :numbers_found)

  // No location is listed twice.
  claim every later in 0..result.size {
    every rank in 0..later { result[rank].location != result[later].location }
  }

  confirmed = confirmed_numbers(locations)
  var items = List<Item>()
  for index, location in locations {
    numbers = stray_numbers(location, confirmed)
    if numbers.is_empty() { continue }
    likely_count = numbers.count((_, finding) => finding.weight is :likely)
    items.push(Item { location: index, numbers, likely_count })
  }

  items.sort_by(item => (-item.numbers.size, -item.likely_count))
  items
}

pub fn verdict_of(locations: [Location], items: [Item]) -> Verdict {
  claim (result is :clean) == (items.is_empty() and every each in locations { each.gap is none })
  claim (result is :numbers_found) == not items.is_empty()

  if not items.is_empty() { return :numbers_found }
  if locations.any(location => location.gap is not none) { :incomplete } else { :clean }
}

// The path of the folder that a location counts for, when folders are ranked. One on the command
// line may end in a slash, which its files' paths don't repeat.
pub fn folder_of(location: Location) -> Str {
  claim if location.is_folder { location.path == result or location.path == "{result}/" }
  claim if not location.is_folder and location.path.has('/') {
    location.path.starts_with("{result}/") and not location.path.bytes[result.size + 1..].has('/')
  }

  if location.is_folder { location.path.trim_suffix("/") } else { location.path.cut_last('/').0 }
}

// Gives each folder the findings of its own name and of the files directly in it. The result is
// only for ranking, since it doesn't carry their gaps.
pub fn merge_by_folder(locations: [Location]) -> List<Location> {
  // Each folder comes once, with the strongest finding of each number that's in it, and no other.
  claim every later in 0..result.size {
    every at in 0..later { result[at].path != result[later].path }
  }

  claim every location in locations {
    location.findings.is_empty() or any folder in result {
      folder.path == folder_of(location) and folder.keeps_findings(location)
    }
  }

  claim every folder in result { has_own_findings(folder, locations) }

  // So a folder's count is of the distinct numbers that its files and its name are listed for.
  claim every folder in result {
    every number: NumberId {
      is_stray(result, folder, number) == any location in locations {
        folder_of(location) == folder.path and is_stray(locations, location, number)
      }
    }
  }

  var folders = Map<Text, Location>()
  for index, location in locations {
    invariant every path, folder in folders {
      folder.path == path and has_own_findings(folder, locations)
    }

    invariant every done in locations[..index] {
      done.findings.is_empty() or is_merged(done, folders)
    }

    if location.findings.is_empty() { continue }
    path = folder_of(location)
    edit folder = folders.get_or_insert(path, Location { path, is_folder: true, gap: none })
    folder.note_all(location)
  }

  folders.values()
}

spec fn is_merged(location: Location, folders: Map<Text, Location>) -> Bool {
  folders.get(folder_of(location)) is some(folder) and folder.keeps_findings(location)
}

spec fn has_own_findings(folder: Location, locations: [Location]) -> Bool {
  every number, finding in folder.findings {
    any location in locations {
      folder_of(location) == folder.path and location.findings.get(number) == finding
    }
  }
}
