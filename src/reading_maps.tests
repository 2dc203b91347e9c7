// Reads a printed map as a player would, for the tests of the notebook's map and autumn's.
import ./chart { Marks }

// Reads the pin in front of a site's label, and the caption under it.
pub fn marks_at(label: Str, lines: [List<Char>]) -> Marks {
  wanted = label.char_list()
  for row, line in lines {
    for column in 2..line.size - 1 {
      if line[column..column + 2] != wanted { continue }
      under = List.filled_by(6, at => "{lines[row + 1].get(column - 2 + at) else ' '}")
      pin = line[column - 2]
      return Marks { pin: if pin == '─' { none } else { pin }, caption: under.join("") }
    }
  }

  panic("every site is drawn")
}
