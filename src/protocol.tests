test "the order of settings doesn't matter" {
  expect parse("USE b1 low s1 hub water fog=1,rain=0 50 vs=30,fs=2")
    == parse("USE b1 low s1 hub water rain=0,fog=1 50 vs=30,fs=2")
}

// Rows are keyed by that text, so two variants with the same one would be merged.
test "a variant's text reads back as that variant, so no other has it" (
  shader: Name,
  settings: List<Setting>,
) {
  variant = variants.variant_of(shader, settings.first_items(15)) else return
  expect parse("USE b1 low s1 hub {variant.text()} 5 -")
      is :report(Report { event: :first_use(_, compile), .. })
    and compile.variant == variant
}

test "a malformed or oversized argument is refused" {
  many_settings = List.filled_by(600, i => "option{i}=1").join(",")
  many_pieces = List.filled_by(65, i => "p{i}=1").join(",")
  lines: List<Text> = [
    "ENTER b1 low s1 0 hub",
    "ENTER b1 low s1 99999999999999999999 hub",
    "ENTER b1 low s1 1 {"x".repeat(129)}",
    "ENTER b1 lów s1 1 hub",
    "USE b1 low s1 hub water fog 5 -",
    "USE b1 low s1 hub water fog= 5 -",
    "USE b1 low s1 hub water fog=1, 5 -",
    "USE b1 low s1 hub water fog=1=2 5 -",
    "USE b1 low s1 hub water fog=1,rain=0,fog=2 5 -",
    "USE b1 low s1 hub water {many_settings} 5 -",
    "USE b1 low s1 hub water - -5 -",
    "USE b1 low s1 hub water - 3600000001 -",
    "USE b1 low s1 hub water - 5 vs=fast",
    "USE b1 low s1 hub water - 5 {many_pieces}",
    "SHADER b1 water a=b",
    "SHADER b1 * w1",
    "BORROW b2 b1,b2",
    "BORROW b2 b1,b0,b1",
    "BORROW b2 b1,",
    "BORROW b2 a,b,c,d,e,f,g,h,i",
    "PIN cave *",
    "UNPIN * hero",
    "TIME b1 low s1 water fog 5 -",
    "TIME b1 low s1 water - 3600000001 -",
    "TIME b1 low s1 water - 5 {many_pieces}",
  ]
  for line in lines { expect parse(line) fails :bad }
}

expect parse("USE b1 low s1 hub water - 3600000000 -") succeeds
expect parse("USE b1 low s1 hub water - 5") fails :args
expect parse("TIME b1 low s1 hub water - 5 -") fails :args
expect parse("SHADER b1 water") fails :args
expect parse("BORROW b2 b1 b0") fails :args
expect parse("PIN cave") fails :args
expect parse("UNPIN cave hero skin=1") fails :args
expect parse("use b1 low s1 hub water - 5 -") fails :unknown
