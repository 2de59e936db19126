// Parses the lines that a client sends. README.md describes them.
import time
import ./geometry { BlockSize, DiskSize, Geometry, Offset }
import ./history { Day }
import ./retention { Count, Policy }
import ./volume { Name }

pub const max_line_size = 1_024

// TOKENS allows a token of up to 16,384 bytes.
pub const max_auth_line_size = max_line_size + 16_384

pub type Command =
  | create(name: Name, geometry: Geometry, policy: Policy)
  | delete(name: Name, newest: Day?)
  | list(name: Name)
  | begin(name: Name, day: Day, base: Day?)
  | resume(name: Name, day: Day)
  | discard(name: Name)
  | restore(name: Name, wanted: Day, held: Day?, offset: Size)

// A line of an upload. A write is followed by its bytes.
pub type Record =
  | write(start: Offset, length: Offset)
  | empty(start: Offset, length: Offset)
  | mark(label: Name)
  | seal

// The token is the rest of the line, since it may have spaces inside it.
pub fn parse_token(line: [u8]) -> Text? {
  text = try line.utf8()
  ["AUTH", _, ..] = text.words().list() else return none
  text.trim_start().trim_prefix("AUTH").trim()
}

pub fn parse_command(line: [u8]) -> Command? {
  match (try line.utf8()).words().list() {
    ["CREATE", name, size, block_size, daily, weekly, monthly] => :create(
      try Name.of(name),
      try parse_geometry(size, block_size),
      try parse_policy(daily, weekly, monthly),
    )
    ["DELETE", name] => :delete(try Name.of(name), none)
    ["DELETE", name, newest] => :delete(try Name.of(name), try parse_day(newest))
    ["LIST", name] => :list(try Name.of(name))
    ["BEGIN", name, day] => :begin(try Name.of(name), try parse_day(day), none)
    ["BEGIN", name, day, base] => :begin(try Name.of(name), try parse_day(day), try parse_day(base))
    ["RESUME", name, day] => :resume(try Name.of(name), try parse_day(day))
    ["DISCARD", name] => :discard(try Name.of(name))
    ["RESTORE", name, day] => parse_restore(name, day, none, "0")
    ["RESTORE", name, day, held] => parse_restore(name, day, try parse_day(held), "0")
    ["RESTORE", name, day, "FROM", offset] => parse_restore(name, day, none, offset)
    ["RESTORE", name, day, held, "FROM", offset] =>
      parse_restore(name, day, try parse_day(held), offset)
    else => none
  }
}

// An offset that's too large for a number is still one that's past the disk's end.
fn parse_restore(name: Str, day: Str, held: Day?, offset: Str) -> Command? {
  :restore(try Name.of(name), try parse_day(day), held, try offset.bytes.parse_size_clamped())
}

pub fn parse_record(line: [u8]) -> Record? {
  match (try line.utf8()).words().list() {
    ["WRITE", start, length] => :write(try parse_offset(start), try parse_offset(length))
    ["EMPTY", start, length] => :empty(try parse_offset(start), try parse_offset(length))
    ["MARK", label] => :mark(try Name.of(label))
    ["SEAL"] => :seal
    else => none
  }
}

fn parse_offset(word: Str) -> Offset? { Offset.of(try word.parse_digits(10)) }

fn parse_day(word: Str) -> Day? { (try time.Date.parse(word)).day_number() }

fn parse_geometry(size: Str, block_size: Str) -> Geometry? {
  Geometry {
    size: try DiskSize.of(try size.parse_digits(10)),
    block_size: try BlockSize.of(try block_size.parse_digits(10)),
  }
}

fn parse_policy(daily: Str, weekly: Str, monthly: Str) -> Policy? {
  days = try parse_count(daily)
  if days == 0 { return none }
  Policy { daily: days, weekly: try parse_count(weekly), monthly: try parse_count(monthly) }
}

fn parse_count(word: Str) -> Count? { Count.of(try word.parse_digits(10)) }
