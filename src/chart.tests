// How the river is drawn. What's marked on it is in notebook.tests and autumn.tests.
import ./helpers { river_of }

// Follows the drawn water from a site's label, as an eye would, to the next label downstream.
fn label_below(lines: [List<Char>], label: Str) -> Text? {
  wanted = label.char_list()
  for start_row, line in lines {
    for start in 1..line.size - 1 {
      if line[start..start + 2] != wanted { continue }
      var row = start_row
      fork = start - 3
      if fork == 0 { return none }
      if line[fork] is '╭' | '╰' {
        step = if line[fork] == '╭' { 1 } else { -1 }
        row += step
        while lines[row][fork] == '│' { row += step }
        expect lines[row][fork] == if step == 1 { '┴' } else { '┬' }
      }

      return "{lines[row][fork - 4]}{lines[row][fork - 3]}"
    }
  }

  panic("every site is drawn")
}

test "the drawn water leads where the river does, within 80 columns" (seed: u32) {
  river = river_of(seed)
  drawing = draw(river, _ => Marks { pin: '@', caption: "######" })
  lines = drawing.lines().map(line => line.char_list())
  expect lines.all(line => line.size < 80) and drawing.count("######") == river.sites.size
  for site in river.sites {
    expect label_below(lines, site.label()) == site.below.map(id => river.label(id))
  }
}
