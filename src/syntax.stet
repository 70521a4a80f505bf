// SCPI's grammar for lines and headers.

// The header is in capitals, and is written out from the root of the command tree.
pub data Statement { header: Text, parameters: List<Text> = [] }

const blanks = ascii_set(" \t")

// The rest of a line. Each header repeats its branch, so they're written out one at a time: all of
// them together could be a thousand times the size of the line.
pub type Statements { texts: List<Text>, at: Size = 0, branch: Text = "" }

pub fn statements(line: Str) -> Statements {
  Statements { texts: split_outside_groups(line, ';').filter(text => not text.is_empty()) }
}

pub Statements is Iterator {
  // A header carries on from the branch of the one before it, unless it begins with a colon. So
  // `TRIG:SOUR BUS;COUN 3` sets TRIG:COUN. A common command, such as `*CLS`, leaves it alone.
  fn next(edit self) -> Statement? {
    text = try @texts.get(@at)
    @at += 1
    header_size = text.find_in(blanks) else text.size
    var header = text[..header_size].upper_ascii()
    if not header.starts_with("*") {
      header = if header.starts_with(":") { header[1..] } else { @branch + header }
      @branch = if header.find_last(':') is some(colon) { header[..colon + 1] } else { "" }
    }

    rest = text[header_size..]
    parameters: List<Text> = if rest.is_empty() { [] } else { split_outside_groups(rest, ',') }
    Statement { header, parameters }
  }
}

// Splits at each separator that isn't inside quotes or parentheses, and trims the pieces.
fn split_outside_groups(text: Str, separator: Char) -> List<Text> {
  var pieces = List<Text>(), piece = "", closer: Char? = none
  for c in text.chars {
    if closer is none and c == separator {
      pieces.push(piece.trim())
      piece.clear()
      continue
    }

    piece.push_char(c)
    if closer is none {
      closer = match c {
        '(' => ')'
        '"' | '\'' => c
        else => none
      }
    } else if closer == c {
      closer = none
    }
  }

  pieces.push(piece.trim())
  pieces
}

// The capitals of a keyword, such as VOLT for VOLTage.
pub fn short_form(keyword: Str) -> Str {
  keyword[..keyword.bytes.find_where(c => c is 'a'..='z') else keyword.size]
}

// Every way to write a pattern such as `[SENSe]:VOLTage:[DC]:RANGe?`, in capitals. Each keyword may
// be short or long, and one in brackets may be left out.
pub fn spellings(pattern: Str) -> List<Text> {
  var starts: List<Text> = [""]
  for node in pattern.trim_suffix("?").split(':') {
    keyword = node.trim_prefix("[").trim_suffix("]")
    var forms: List<Text> = [short_form(keyword)]
    forms.push_unique(keyword.upper_ascii())

    var longer: List<Text> = if node.starts_with("[") { starts } else { [] }
    for start in starts {
      for form in forms {
        longer.push(if start.is_empty() { form } else { "{start}:{form}" })
      }
    }

    starts = longer
  }

  if pattern.ends_with("?") { starts.map(start => "{start}?") } else { starts }
}
