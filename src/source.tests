import unicode
import ./interpreter

// No line can be left out of either file without changing the standings, or being refused.
const rule_lines: List<Text> = [
  "rank by highest matches_won",
  "then by highest games_won",
  "on retirement when games_won = 0: award 3-0",
  "on retirement: keep the score",
]

const result_lines: List<Text> = [
  "Ana vs Ben: 3-2",
  "Ben vs Cy: 1-0, Cy retired",
  "Cy vs Ana: 1-1, Ana retired",
]

// Returns the standings, with one of the two files replaced by `text`.
fn run_with(file: File, text: Str) -> Text {
  match file {
    :rules => interpreter.run(text, result_lines.join("\n"))
    :results => interpreter.run(rule_lines.join("\n"), text)
  }
}

fn plain_lines(file: File) -> List<Text> {
  if file is :rules { rule_lines } else { result_lines }
}

// All that Unicode says must end a line (classes BK, CR, LF and NL), and the usual mix-ups of them.
table Ending          | text: Str      | must_be_read: Bool {
  lf                  | "\n"           | true
  cr_lf               | "\r\n"         | true
  cr_cr_lf            | "\r\r\n"       | true
  lf_cr               | "\n\r"         | true
  page_break          | "\n\u{c}"      | true
  joined_files        | "\r\n\u{feff}" | true
  cr                  | "\r"           | false
  vertical_tab        | "\u{b}"        | false
  form_feed           | "\u{c}"        | false
  next_line           | "\u{85}"       | false
  line_separator      | "\u{2028}"     | false
  paragraph_separator | "\u{2029}"     | false
}

test "however lines end, all of them count or the file is refused at the line" {
  (file, ending, comment) = (each(File.all), each(Ending.all), each("", " # note"))
  plain = plain_lines(file)

  // The lines from `first` up to `last` have that ending, and the others have LF.
  first = each(0..plain.size)
  last = each(first..plain.size)
  var text = ""
  for at, line in plain {
    text.add(line + comment + if first <= at <= last { ending.text } else { "\n" })
  }

  output = run_with(file, text) catch mistake {
    expect not ending.must_be_read and mistake.file == file and mistake.line == first + 1
    return
  }

  expect output == run_with(file, plain.join("\n"))
}

test "an invisible character in a name changes nothing, or is refused at its line" {
  plain = run_with(:results, result_lines.join("\n"))
  invisible = List
    .filled_by(0x110000, code => u32(code))
    .filter_map(code => Char.of(code))
    .filter(c => unicode.is_default_ignorable(c))

  for changed, line in result_lines {
    names = line.cut(':').0
    for at in 0..=names.size {
      for c in invisible {
        var lines = copy result_lines
        lines[changed].insert(at, "{c}")
        output = run_with(:results, lines.join("\n")) catch mistake {
          expect mistake.file is :results and mistake.line == changed + 1
          continue
        }

        expect output == plain
      }
    }
  }
}

test "a # starts a comment, unless a results line starts with it and a digit, which is refused" {
  (file, indent) = (each(File.all), each("", "  ", "\t", "\u{feff}", "\u{feff} "))
  plain = plain_lines(file)
  at = each(0..plain.size)
  output = run_with(file, plain.join("\n"))

  // Every printable ASCII character, and some digits that aren't 0 to 9.
  for c in List.filled_by(95, code => Char(u8(32 + code))) + "\u{b2}\u{661}\u{ff11}".char_list() {
    var before = copy plain, after = copy plain
    after[at].add(" #{c} Ana vs Ben: 3-0")
    expect run_with(file, after.join("\n")) == output

    before.insert(at, "{indent}#{c} Ana vs Ben: 3-0")
    if file is :results and "0123456789".contains("{c}") {
      expect run_with(file, before.join("\n")) fails Mistake(found)
        and found.file is :results
        and found.line == at + 1
    } else {
      expect run_with(file, before.join("\n")) == output
    }
  }
}
