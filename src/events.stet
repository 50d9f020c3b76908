// What happened and when, and the lines of text that record it.
pub module

import time
import ./seasons { Storage }
import ./spelling { is_word }

pub data Event { date: time.Date, kind: Kind }

pub type Kind =
  | reading(source: Text, storage: Storage)
  | declaration(zone: Text, stage: Text)
  | notice(zone: Text, stage: Text)
  | exemption(zone: Text, use: Text, through: time.Date, holder: Text?)
  | shortening(zone: Text, use: Text, through: time.Date, holder: Text?)

pub table Malformed | message: Str {
  not_utf8          | "the line isn't UTF-8"
  bad_line_ending   | "lines must end with LF or CR LF"
  bad_date          | "expected a date, such as 2027-06-30"
  bad_storage       | "storage must be a number that's at least 0, with at most 3 decimal places"
  unknown_kind      | "expected reading, declare, notice, exempt or shorten after the date"
  bad_reading       | "expected DATE reading SOURCE STORAGE"
  bad_declaration   | "expected DATE declare ZONE STAGE"
  bad_notice        | "expected DATE notice ZONE STAGE"
  bad_exemption     | "expected DATE exempt ZONE USE through DATE, and optionally: for HOLDER"
  bad_shortening    | "expected DATE shorten ZONE USE through DATE, and optionally: for HOLDER"
  bad_holder        | "the holder has a hidden space or a control character in it"
}

// Returns none for a blank line, or a comment, which starts with #.
pub fn parse_line(line: [u8]) -> Event? fails Malformed {
  // Every other name is looked up in the plan, which catches one that isn't a word.
  claim if succeeds and result is some(event) {
    match event.kind {
      :exemption(_, _, _, some(holder)) | :shortening(_, _, _, some(holder)) => is_word(holder)
      else => true
    }
  }

  text = (line.utf8() else fail Malformed.not_utf8).trim()

  // What looks like several lines mustn't be read as one, or a comment would hide the rest.
  if text.chars.any(char => is_line_break(char)) { fail Malformed.bad_line_ending }
  if text.is_empty() or text.starts_with("#") { return none }
  words = text.words().list()
  Event { date: parse_date(words[0]), kind: parse_kind(words[1..]) }
}

fn is_line_break(char: Char) -> Bool { char is '\n'..='\r' | '\u{85}' | '\u{2028}' | '\u{2029}' }

fn parse_kind(words: [Str]) -> Kind {
  match words {
    ["reading", source, storage] => :reading(source, parse_storage(storage))
    ["declare", zone, stage] => :declaration(zone, stage)
    ["notice", zone, stage] => :notice(zone, stage)
    ["exempt", zone, use, "through", date] => :exemption(zone, use, parse_date(date), none)
    ["exempt", zone, use, "through", date, "for", holder] =>
      :exemption(zone, use, parse_date(date), parse_holder(holder))
    ["shorten", zone, use, "through", date] => :shortening(zone, use, parse_date(date), none)
    ["shorten", zone, use, "through", date, "for", holder] =>
      :shortening(zone, use, parse_date(date), parse_holder(holder))
    ["reading", ..] => fail Malformed.bad_reading
    ["declare", ..] => fail Malformed.bad_declaration
    ["notice", ..] => fail Malformed.bad_notice
    ["exempt", ..] => fail Malformed.bad_exemption
    ["shorten", ..] => fail Malformed.bad_shortening
    else => fail Malformed.unknown_kind
  }
}

fn parse_date(word: Str) -> time.Date { time.Date.parse(word) else fail Malformed.bad_date }

fn parse_storage(word: Str) -> Storage {
  seasons.parse_storage(word) else fail Malformed.bad_storage
}

fn parse_holder(word: Str) -> Text {
  if not is_word(word) { fail Malformed.bad_holder }
  word
}
