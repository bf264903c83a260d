// Finds the parts of the printed report that tests look at.

// The lines of a section below its title, with single spaces between their words.
pub fn section(printed: Str, title: Str) -> List<Text> {
  part = printed.split_text("\n\n").first_where(each => each.starts_with(title))
    else panic("there's no {title}")
  part.lines()[1..].map(line => line.words().list().join(" "))
}

// The same, less the two lines of heading that most sections have.
pub fn rows(printed: Str, title: Str) -> List<Text> {
  lines = section(printed, title)
  copy lines[min(2, lines.size)..]
}
