import ./samples { invisible_chars }

const june_1 = time.Date { year: 2027, month: 6, day: 1 }
const june_9 = time.Date { year: 2027, month: 6, day: 9 }

fn kind_of(rest: Str) -> Kind? { parse_line("2027-06-01 {rest}")?.kind }

test "each kind of event is read" {
  expect parse_line("  2027-06-01\treading  lake 58.25 ")
    == Event { date: june_1, kind: :reading("lake", 58.25) }
  expect kind_of("declare north watch") == :declaration("north", "watch")
  expect kind_of("notice north watch") == :notice("north", "watch")
  expect kind_of("exempt north lawns through 2027-06-09")
    == :exemption("north", "lawns", june_9, none)
  expect kind_of("exempt north lawns through 2027-06-09 for club")
    == :exemption("north", "lawns", june_9, "club")
  expect kind_of("shorten north lawns through 2027-06-09")
    == :shortening("north", "lawns", june_9, none)
  expect kind_of("shorten north lawns through 2027-06-09 for club")
    == :shortening("north", "lawns", june_9, "club")
}

expect parse_line(each("", " \t", "# 2027-06-01 declare north watch")) is none

test "a malformed line is refused, and never read as something else" {
  expect parse_line([0xff]) fails :not_utf8
  expect parse_line("2027-02-29 reading lake 5") fails :bad_date
  expect parse_line("2027-06-01") fails :unknown_kind
  expect kind_of("reading lake") fails :bad_reading
  expect kind_of("reading lake 1 200") fails :bad_reading
  expect kind_of("declare north") fails :bad_declaration
  expect kind_of("declare north watch tomorrow") fails :bad_declaration
  expect kind_of("notice north watch now") fails :bad_notice
  expect kind_of("exempt north lawns through 2027-06-09 for") fails :bad_exemption
  expect kind_of("exempt north lawns through 2027-06-09 for bowling club") fails :bad_exemption
  expect kind_of("exempt north lawns through 2027-06-09 except club") fails :bad_exemption
  expect kind_of("exempt north lawns from 2027-06-09{each("", " for club")}") fails :bad_exemption
  expect kind_of("exempt north lawns through never") fails :bad_date
}

test "a malformed shortening is refused, and never taken to be for everyone" {
  line = "shorten north lawns through 2027-06-09"
  expect kind_of("{line} {each("for", "club", "for a club", "except club")}") fails :bad_shortening
  expect kind_of("shorten north lawns to 2027-06-09{each("", " for club")}") fails :bad_shortening
  expect kind_of("shorten north lawns through 2027-06-31") fails :bad_date
  expect kind_of("{line} for club\u{a0}") fails :bad_holder
}

expect kind_of(
  "reading lake {each("-1", "NaN", "1,200", "58%", "0.0001", "99999999999999999999")}"
) fails :bad_storage

test "a holder may be in any script, but has no space or control character" {
  line = "exempt north lawns through 2027-06-09 for"
  holder = each("Zoë's", "公園", "#42")
  expect kind_of("{line} {holder}") == :exemption("north", "lawns", june_9, holder)
  expect kind_of(
    "{line} {holder}{each("\u{a0}", "\u{3000}", "\u{200e}", "\u{1a}")}"
  ) fails :bad_holder
}

test "no line's holder has an invisible character, anywhere in it" {
  line = "{each("exempt", "shorten")} north lawns through 2027-06-09 for"
  for char in invisible_chars() {
    for holder in ["{char}", "{char}club", "cl{char}ub", "club{char}"] {
      expect kind_of("{line} {holder}") fails :bad_holder
    }
  }
}

// Unicode's line endings. An editor may show any of them as the end of a line.
table Ending   | characters: Str {
  lf           | "\n"
  cr_lf        | "\r\n"
  cr           | "\r"
  vertical_tab | "\u{b}"
  form_feed    | "\u{c}"
  next_line    | "\u{85}"
  line         | "\u{2028}"
  paragraph    | "\u{2029}"
}

table Line | content: Str                | is_event: Bool {
  blank    | ""                          | false
  comment  | " # June, from Zoë"         | false
  reading  | "2027-06-01 reading lake 5" | true
  exempt   | "2027-06-01 exempt north lawns through 2027-06-09" | true
}

test "however its lines end, a file gives every event or is refused" (lines: List<(Line, Ending)>) {
  file = lines.map(((line, ending)) => "{line.content}{ending.characters}").join("")
  found = file.lines().filter_map(line => parse_line(line)) catch _ {
    expect lines.any(((_, ending)) => ending is not (:lf | :cr_lf))
    return
  }

  expect found.size == lines.count(((line, _)) => line.is_event)
}
