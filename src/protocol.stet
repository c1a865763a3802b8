// Parses a line into a request. README.md lists the commands.
import ./rejection { Rejection }
import ./units { Micros, Name }

pub type Request = declare(Declaration) | status

// What a graphics programmer tells the server.
pub type Declaration = screen(level: Name, allowance: Micros)

// Returns the token in a connection's first line.
pub fn parse_sign_in(line: [u8]) -> Text {
  text = line.utf8() else fail Rejection.token
  ["AUTH", token] = text.words().list()[..] else fail Rejection.token
  token
}

pub fn parse(line: [u8]) -> Request {
  text = line.utf8() else fail Rejection.unknown
  match text.words().list()[..] {
    ["SCREEN", level, allowance] => :declare(:screen(parse_name(level), parse_micros(allowance)))
    ["STATUS"] => :status
    [word, ..] if is_command(word) => fail Rejection.args
    else => fail Rejection.unknown
  }
}

fn is_command(word: Str) -> Bool { word is "SCREEN" | "STATUS" }

fn parse_name(word: Str) -> Name { Name.of(word) else fail Rejection.bad }

fn parse_number(word: Str) -> Int { word.parse_digits(10) else fail Rejection.bad }

fn parse_micros(word: Str) -> Micros { Micros.of(parse_number(word)) else fail Rejection.bad }
