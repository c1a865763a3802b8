// Parses a line into a request. README.md lists the commands.
import ./borrowing
import ./merging { Scope }
import ./playtests { Compile, Piece, Report, Session, Step }
import ./rejection { Rejection }
import ./units { Micros, Name }
import ./variants { Setting, Variant }

const max_settings_size = 4_096  // in bytes, so that a variant's text fits in a table's key

pub type Request = report(Report) | declare(Declaration) | forget(build: Name) | query(Query)

pub type Query = status | plan(screen: Name, hardware: Name)

// What a graphics programmer tells the server.
pub type Declaration =
  | build(Name)
  | screen(level: Name, allowance: Micros?)  // With none, the screen is removed.
  | ignore(scope: Scope, setting: Name)
  | heed(scope: Scope, setting: Name)
  | shader(build: Name, shader: Name, fingerprint: Name?)
  | borrow(build: Name, lenders: List<Name>)
  | pin(level: Name, shader: Name)
  | unpin(level: Name, shader: Name)

// Returns the token in a connection's first line.
pub fn parse_sign_in(line: [u8]) -> Text {
  text = line.utf8() else fail Rejection.token
  ["AUTH", token] = text.words().list()[..] else fail Rejection.token
  token
}

pub fn parse(line: [u8]) -> Request {
  text = line.utf8() else fail Rejection.unknown
  match text.words().list()[..] {
    ["ENTER", build, hardware, session, step, level] => :report(Report {
      session: parse_session(build, hardware, session),
      event: :enter(parse_step(step), parse_name(level)),
    })
    ["USE", build, hardware, session, level, shader, settings, own_time, pieces] => :report(Report {
      session: parse_session(build, hardware, session),
      event: :first_use(parse_name(level), parse_compile(shader, settings, own_time, pieces)),
    })
    ["TIME", build, hardware, session, shader, settings, own_time, pieces] => :report(Report {
      session: parse_session(build, hardware, session),
      event: :time(parse_compile(shader, settings, own_time, pieces)),
    })
    ["BUILD", build] => :declare(:build(parse_name(build)))
    ["SCREEN", level, allowance] => :declare(:screen(parse_name(level), parse_allowance(allowance)))
    ["IGNORE", scope, setting] => :declare(:ignore(parse_scope(scope), parse_name(setting)))
    ["HEED", scope, setting] => :declare(:heed(parse_scope(scope), parse_name(setting)))
    ["SHADER", build, shader, fingerprint] =>
      :declare(:shader(parse_name(build), parse_name(shader), parse_fingerprint(fingerprint)))
    ["BORROW", build, lenders] => :declare(parse_borrow(parse_name(build), lenders))
    ["PIN", level, shader] => :declare(:pin(parse_name(level), parse_name(shader)))
    ["UNPIN", level, shader] => :declare(:unpin(parse_name(level), parse_name(shader)))
    ["FORGET", build] => :forget(parse_name(build))
    ["STATUS"] => :query(:status)
    ["PLAN", screen, hardware] => :query(:plan(parse_name(screen), parse_name(hardware)))
    [word, ..] if is_command(word) => fail Rejection.args
    else => fail Rejection.unknown
  }
}

fn is_command(word: Str) -> Bool {
  word is "ENTER" | "USE" | "TIME" | "BUILD" | "SCREEN" | "IGNORE" | "HEED" | "SHADER" | "BORROW"
    | "PIN" | "UNPIN" | "FORGET" | "STATUS" | "PLAN"
}

fn parse_session(build: Str, hardware: Str, name: Str) -> Session {
  Session { build: parse_name(build), hardware: parse_name(hardware), name: parse_name(name) }
}

fn parse_compile(shader: Str, settings: Str, own_time: Str, pieces: Str) -> Compile {
  Compile {
    variant: parse_variant(shader, settings),
    own_time: parse_micros(own_time),
    pieces: parse_pieces(pieces),
  }
}

fn parse_variant(shader: Str, word: Str) -> Variant {
  if word.size > max_settings_size { fail Rejection.bad }
  settings = parse_pairs(word).map(((name, value)) => Setting { name, value: parse_name(value) })
  variants.variant_of(parse_name(shader), settings) else fail Rejection.bad
}

fn parse_pieces(word: Str) -> List<Piece> {
  pieces = parse_pairs(word).map(((name, time)) => Piece { name, time: parse_micros(time) })
  if pieces.size > playtests.max_pieces { fail Rejection.bad }
  pieces
}

// Reads "a=1,b=2", or "-" for no pairs.
fn parse_pairs(word: Str) -> List<(Name, Str)> {
  if word == "-" { return [] }
  word.split(',').map(pair => {
    (name, value) = pair.cut('=')
    (parse_name(name), value else fail Rejection.bad)
  })
}

fn parse_allowance(word: Str) -> Micros? {
  if word == "-" { none } else { parse_micros(word) }
}

fn parse_fingerprint(word: Str) -> Name? {
  if word == "-" { none } else { parse_name(word) }
}

fn parse_borrow(build: Name, word: Str) -> Declaration {
  if word == "-" { return :borrow(build, []) }

  lenders = word.split(',').map(lender => parse_name(lender))
  if lenders.size > borrowing.max_lenders { fail Rejection.bad }
  if Set.of(lenders).size < lenders.size or lenders.has(build) { fail Rejection.bad }
  :borrow(build, lenders)
}

fn parse_name(word: Str) -> Name { Name.of(word) else fail Rejection.bad }

fn parse_scope(word: Str) -> Scope { Scope.of(word) else fail Rejection.bad }

fn parse_number(word: Str) -> Int { word.parse_digits(10) else fail Rejection.bad }

fn parse_micros(word: Str) -> Micros { Micros.of(parse_number(word)) else fail Rejection.bad }

fn parse_step(word: Str) -> Step { Step.of(parse_number(word)) else fail Rejection.bad }
