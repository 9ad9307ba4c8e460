// Compares surveys with a plain model of a command line whose folders overlap.
import server/scenarios { run_command, write_file }
import ../main { visa_section }
import ../report { Unit }
import ./model { Number, Row, expect_ranked }

// Each of these has a file with another passport number. The last two are approved for national
// IDs.
table Folder    | path: Str                         | parent: Folder? | has_stray_name: Bool {
  top           | "top"                             | none            | false
  numbered      | "top/P12345671"                   | :top            | true
  inner         | "top/P12345671/P11111110"         | :numbered       | true
  plain         | "top/P12345671/notes"             | :numbered       | false
  approved_name | "share/staff/046454286"           | none            | false
  stray_name    | "share/staff/046454286/P22222225" | :approved_name  | true
}

table Route  | prefix: Str | suffix: Str | ends_in_name: Bool {
  direct     | ""          | ""          | true
  dotted     | "./"        | ""          | true
  roundabout | "top/../"   | ""          | true
  slash      | ""          | "/"         | true
  dot        | ""          | "/."        | false
}

data Operand { folder: Folder, route: Route }
type Operands = List<Operand> where 1 <= it.size <= 4

fn Operand.text(self) -> Text { "{@route.prefix}{@folder.path}{@route.suffix}" }

// Each folder that's reached, with the path that it's first reached by.
fn first_paths(operands: [Operand]) -> Map<Folder, Text> {
  var paths = Map<Folder, Text>()
  for operand in operands {
    if not paths.has(operand.folder) { paths[operand.folder] = operand.text().trim_suffix("/") }
    for folder in Folder.all {
      parent = paths.get(folder.parent else continue) else continue
      path = "{parent}/{folder.path.cut_last('/').1 else panic("it has a parent")}"
      if not paths.has(folder) { paths[folder] = path }
    }
  }

  paths
}

fn masked(path: Str) -> Text {
  path.split('/').map(name => if name.size == 9 { "?????????" } else { name }).join("/")
}

test "each folder is one location, however it's named" (operands: Operands, unit: Unit)
    with scenarios {
  visa_section.run(() => {
    for folder in Folder.all { write_file("{folder.path}/a", "P76543219") }
    paths = first_paths(operands)
    var rows = List<Row>()
    for folder, path in paths {
      is_searched = (folder.parent is some(parent) and paths.has(parent))
        or operands.any(operand => operand.folder == folder and operand.route.ends_in_name)

      // The rows only go by how many passport numbers there are.
      name: List<Number> = if is_searched and folder.has_stray_name { [:first] } else { [] }
      if unit is :folder {
        rows.push(Row { location: "{masked(path)}/", numbers: name + [:second], likely: 0 })
      } else {
        rows.push(Row { location: "{masked(path)}/a", numbers: [:second], likely: 0 })
        if not name.is_empty() {
          rows.push(Row { location: "{masked(path)}/", numbers: name, likely: 0 })
        }
      }
    }

    folders = operands.map(operand => operand.text()).join(" ")
    result = run_command("--rules office.json --by {unit.name} {folders}")
    expect_ranked(result.stdout, rows)
    expect result.stdout.contains("Locations not checked in full: 0\n")
  })
}
