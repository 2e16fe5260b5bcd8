// Small pieces of text that the pages share.
import unicode
import unicode/wrapping
import ./leaf { Leaf, gram, kilogram }
import ./room { TrayId, letter }
import ./weather { Weather }
import ./worm { Phase }

pub type Lines = List<Text>

// Weights are rounded up, so that a tray that's given what it's shown to need isn't left short.
pub fn weight(amount: Leaf) -> Text {
  grams = amount.ceil_div(gram)
  if grams < 1000 { return "{grams} g" }
  tenths = amount.ceil_div(kilogram / 10)
  "{tenths / 10}.{tenths % 10} kg"
}

pub fn coppers(amount: Size) -> Text { counted(amount, "copper") }

pub fn counted(count: Size, noun: Str) -> Text {
  "{count.with_commas()} {noun}{if count == 1 { "" } else { "s" }}"
}

pub fn sky(weather: Weather) -> Text {
  "{weather.temperature}° {if weather.is_wet { "rain" } else { "dry" }}"
}

pub fn doing(phase: Phase) -> Text {
  match phase {
    :feeding(instar) => "eating ({instar.title})"
    :molting(instar) => "molting to {instar.title}"
    :spinning => "spinning"
  }
}

// Three or more trays in a row are written as a range.
pub fn letters(trays: [TrayId]) -> Text {
  var runs = List<List<TrayId>>()
  for id in trays {
    if edit runs.last() is some(run) and run.last() == id - 1 {
      run.push(id)
    } else {
      runs.push([id])
    }
  }

  runs
    .map(run => {
      names = run.map(id => "{letter(id)}")
      if names.size < 3 { names.join(" ") } else { "{names[0]}-{names[names.size - 1]}" }
    })
    .join(" ")
}

const page_width = 80

pub fn paragraph(text: Str) -> Lines { hanging("", text) }

// Wraps the text, with the label before its first line and the others indented to match.
pub fn hanging(label: Str, text: Str) -> Lines {
  indent = label.char_count()
  var lines = wrapping.at_spaces(text, F64(page_width - indent), part => F64(part.char_count()))
  for at in 0..lines.size {
    lines[at].insert(0, if at == 0 { "{label}" } else { " ".repeat(indent) })
  }

  lines
}

// `sides` has an l or an r for each column, to say how it's aligned.
pub fn columns(sides: Str, rows: [List<Text>]) -> Lines {
  alignments = sides.bytes.map(side => if side == 'r' { unicode.Align.right } else { :left })
  unicode.format_table(rows, alignments).lines().map(line => "  {line.trim_end()}")
}

expect [0, 1, 999_000, 999_001, 1_250_000].map(amount => weight(amount))
  == ["0 g", "1 g", "999 g", "1.0 kg", "1.3 kg"]

expect letters([0, 1, 3, 4, 5, 11]) == "A B D-F L"
expect [coppers(1), coppers(1200)] == ["1 copper", "1,200 coppers"]

expect hanging("! ", "word ".repeat(16) + "end")
  == ["! " + "word ".repeat(14) + "word", "  word end"]
