// Reads a puzzle's whole text, and says what each line is.
import unicode
import ./cast { Cast, ListProblem }
import ./grammar { Grammar, SentenceProblem }
import ./puzzle { Clue, Kind, Order }

pub type Problem =
  | list(ListProblem)
  | sentence(SentenceProblem)
  | repeated_heading
  | uneven_list
  | unknown_order
  | needs_lists

pub fn Problem.message(self) -> Str {
  match self {
    :list(problem) => problem.message
    :sentence(problem) => problem.message
    :repeated_heading => "An earlier line has this heading."
    :uneven_list => "This list needs as many names as there are people."
    :unknown_order => "The order must be hidden or listed. For now, the clues are solved as listed."
    :needs_lists => "This can't be read until all four lists are right."
  }
}

// A comment counts as blank.
pub type Line = blank | title | order | list | clue(Clue) | unrecognized(Problem)

// There's no cast until all four lists are right.
pub data Draft { cast: Cast?, lines: List<Line> }

type Heading = title | order | list(Kind)

// A line is only let off being a clue if it's blank, a comment or a heading.
spec fn is_accounted_for(source: Str, line: Line) -> Bool {
  match line {
    :blank => is_blank(source)
    :title => split_heading(source) is some((:title, _))
    :order => split_heading(source) is some((:order, _))
    :list => split_heading(source) is some((:list(_), _))
    :clue(_) | :unrecognized(_) => true
  }
}

// The screen starts a new row at each of these, which come from other systems and word processors.
const other_breaks: List<Text> = ["\r\n", "\r", "\u{b}", "\u{c}", "\u{85}", "\u{2028}", "\u{2029}"]

// Only LF ends a line, so any text from outside goes through this first.
pub fn with_plain_breaks(text: Str) -> Text {
  var plain: Text = text
  for other in other_breaks { plain = plain.replace(other, "\n") }
  plain
}

pub fn parse(text: Str) -> Draft {
  claim terminates

  parse_lines(text.split('\n').list())
}

fn parse_lines(sources: [Str]) -> Draft {
  claim result.lines.size == sources.size
  claim every at, line in result.lines { is_accounted_for(sources[at], line) }

  // Each clue is what the grammar makes of that line, with the names that were listed.
  claim every at, line in result.lines {
    if line is :clue(clue) {
      result.cast is some(names) and Grammar(names).parse(sources[at]) returns read and read == clue
    }
  }

  var lines = List<Line>(), seen = List<Heading>(), lists = Map<Kind, (Size, List<Text>)>()
  var order = Order.listed
  for at, source in sources {
    (heading, rest) = split_heading(source) else {
      lines.push(if is_blank(source) { :blank } else { :unrecognized(:needs_lists) })
      continue
    }

    if seen.has(heading) {
      lines.push(:unrecognized(:repeated_heading))
      continue
    }

    seen.push(heading)
    lines.push(match heading {
      :title => :title
      :order => if Order.from_name(cast.key(rest)) is some(named) {
        order = named
        Line.order
      } else {
        Line.unrecognized(:unknown_order)
      }
      :list(kind) => {
        lists[kind] = (at, cast.parse_list(rest))
        Line.list
      } catch problem {
        Line.unrecognized(:list(problem))
      }
    })
  }

  if lists.get(:person) is some((_, people)) {
    for _, (at, names) in lists {
      if names.size != people.size { lines[at] = :unrecognized(:uneven_list) }
    }
  }

  if order is :hidden
      and lists.get(:house) is some((at, houses))
      and houses.any(name => grammar.is_position(name)) {
    lines[at] = :unrecognized(:list(:like_position))
    return Draft { cast: none, lines }
  }

  names = Cast.of(puzzle.named_kinds.filter_map(kind => lists.get(kind).map(list => list.1)), order)
  if names is some(complete) { read_clues(Grammar(complete), sources, edit lines) }
  Draft { cast: names, lines }
}

fn read_clues(reader: Grammar, sources: [Str], edit lines: [Line]) {
  proved require sources.size == lines.size
  claim every at, line in lines {
    line == (old lines)[at]
      or line is :unrecognized(_)
      or (line is :clue(clue) and reader.parse(sources[at]) returns read and read == clue)
  }

  for at, edit line in lines {
    // A line that starts with a name such as #1 is a sentence, and not a comment.
    if line is :unrecognized(:needs_lists)
        or (line is :blank and reader.starts_with_name(sources[at])) {
      line = Line.clue(reader.parse(sources[at])) catch problem {
        Line.unrecognized(:sentence(problem))
      }
    }
  }
}

fn is_blank(source: Str) -> Bool {
  trimmed = unicode.trim(source)
  trimmed.is_empty() or trimmed.starts_with("#")
}

fn split_heading(source: Str) -> (Heading, Str)? {
  (before, after) = source.cut(':')
  rest = try after
  word = cast.key(before)
  if word == "title" { return (:title, rest) }
  if word == "order" { return (:order, rest) }
  kind = try puzzle.named_kinds.first_where(kind => cast.key(cast.heading(kind)) == word)
  (:list(kind), rest)
}

// Lists the clues by line, as the solver takes them.
pub fn Draft.clues(self) -> List<Clue?> {
  claim result.size == @lines.size
  claim every at, line in @lines {
    if line is :clue(clue) { result[at] == clue } else { result[at] is none }
  }

  @lines.map(line => if line is :clue(clue) { some(clue) } else { none })
}
