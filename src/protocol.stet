// Parses a line into a request. README.md lists the commands.
import ./playtests { Report, Session, Step }
import ./rejection { Rejection }
import ./units { Micros, Name }

pub type Request = report(Report) | declare(Declaration) | status

// What a graphics programmer tells the server.
pub type Declaration = screen(level: Name, allowance: Micros)

// Returns the token in a connection's first line.
pub fn parse_sign_in(line: [u8]) -> Text {
  text = line.utf8() else fail Rejection.token
  ["AUTH", token] = text.words().list()[..] else fail Rejection.token
  token
}

pub fn parse(line: [u8]) -> Request {
  text = line.utf8() else fail Rejection.unknown
  match text.words().list()[..] {
    ["ENTER", build, hardware, session, step, level] => :report(Report {
      session: parse_session(build, hardware, session),
      event: :enter(parse_step(step), parse_name(level)),
    })
    ["SCREEN", level, allowance] => :declare(:screen(parse_name(level), parse_micros(allowance)))
    ["STATUS"] => :status
    [word, ..] if is_command(word) => fail Rejection.args
    else => fail Rejection.unknown
  }
}

fn is_command(word: Str) -> Bool { word is "ENTER" | "SCREEN" | "STATUS" }

fn parse_session(build: Str, hardware: Str, name: Str) -> Session {
  Session { build: parse_name(build), hardware: parse_name(hardware), name: parse_name(name) }
}

fn parse_name(word: Str) -> Name { Name.of(word) else fail Rejection.bad }

fn parse_number(word: Str) -> Int { word.parse_digits(10) else fail Rejection.bad }

fn parse_micros(word: Str) -> Micros { Micros.of(parse_number(word)) else fail Rejection.bad }

fn parse_step(word: Str) -> Step { Step.of(parse_number(word)) else fail Rejection.bad }
