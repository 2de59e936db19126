// Parses the lines that a client sends. README.md describes them.
import ./geometry { BlockSize, DiskSize, Geometry }
import ./retention { Count, Policy }
import ./volume { Name }

pub const max_line_size = 1_024

pub type Command = create(name: Name, geometry: Geometry, policy: Policy) | list(name: Name)

pub fn parse_token(line: [u8]) -> Text? {
  ["AUTH", token] = (try line.utf8()).words().list() else return none
  token
}

pub fn parse_command(line: [u8]) -> Command? {
  match (try line.utf8()).words().list() {
    ["CREATE", name, size, block_size, daily, weekly, monthly] => :create(
      try Name.of(name),
      try parse_geometry(size, block_size),
      try parse_policy(daily, weekly, monthly),
    )
    ["LIST", name] => :list(try Name.of(name))
    else => none
  }
}

fn parse_geometry(size: Str, block_size: Str) -> Geometry? {
  Geometry {
    size: try DiskSize.of(try size.parse_digits(10)),
    block_size: try BlockSize.of(try block_size.parse_digits(10)),
  }
}

fn parse_policy(daily: Str, weekly: Str, monthly: Str) -> Policy? {
  days = try parse_count(daily)
  if days == 0 { return none }
  Policy { daily: days, weekly: try parse_count(weekly), monthly: try parse_count(monthly) }
}

fn parse_count(word: Str) -> Count? { Count.of(try word.parse_digits(10)) }
