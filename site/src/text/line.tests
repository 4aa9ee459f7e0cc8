import ./author { other_spaces, with_mixed_spaces }

fn kind_of(typed: Str) -> Kind { read_line(typed).kind }

// All that a line means, however it's spaced.
fn meaning_of(typed: Str) -> (Kind, Bool) { (kind_of(typed), read_line(typed).has_ending) }

expect kind_of("  ") == :empty
expect kind_of("# Water") == :title("Water")
expect kind_of("## Nets: use") == :heading("Nets: use")
expect kind_of("### Nets") == :subheading
expect kind_of("  > Probe: which one?") == :note("Probe: which one?")
expect kind_of("eŋŋoma_2: Which: this or that?") == :question("eŋŋoma_2", "Which: this or that?")
expect kind_of("\u{a0} Ask if nets = 1") == :ask_if("nets = 1")
expect kind_of("  01.\tPiped") == :answer("01", "Piped")
expect kind_of("96 Other: ___") == :answer("96", "Other: ___")
expect kind_of("5") == :answer("5", "")
expect kind_of("Village: ___") == :write_in("Village: ___")
expect kind_of("  [__] nets") == :write_in("[__] nets")
expect kind_of("  Allow 12-95") == :allow("12-95")
expect kind_of("allow [__] days") == :write_in("allow [__] days")
expect kind_of("allow : Do you?") == :question("allow", "Do you?")
expect kind_of("5-9 years") == :unknown
expect kind_of("What is this: a net?") == :unknown
expect kind_of("1 Yes // check") == :answer("1", "Yes")
expect kind_of("> See https://example.com // old") == :note("See https://example.com")
expect kind_of("\u{a0} // 1 Yes") == :comment

test "any line reads the same with any comment after it" (rest: Text, comment: Text) {
  for start in ["#", "## ", "###", ">", "a:", "ask if", "1", "1 ", "[__]", "allow", "Why", "//"] {
    for space in [" ", "\t", "\u{a0}"] {
      expect kind_of("{start}{rest}{space}//{comment}") == kind_of("{start}{rest}")
    }
  }
}

test "an ending is read with either arrow, in any case and with any spaces, and is left out" {
  spaces = ["", " ", "\t ", "\u{a0}"]
  ending = "{spaces[each(0..4)]}{each("->", "→")}{spaces[each(0..4)]}{each("end", "END", "eNd")}"
  for (start, label) in [("2 No", "No"), ("2", ""), ("2. é ___", "é ___"), ("2 a -> b", "a -> b")] {
    for rest in ["", " \r", " // why", ending] {
      expect meaning_of("{start}{ending}{rest}") == (:answer("2", label), true)
    }
  }
}

test "an arrow that's followed by anything else is ordinary text" {
  label =
    each("-> tank", "-> end of road", "-> weekend", "→ end.", "-> end//x", "- > end", "end", "→")
  expect meaning_of("1 {label}") == (:answer("1", label), false)
}

expect meaning_of("3 River // -> end") == (:answer("3", "River"), false)
expect meaning_of("// 2 No -> end") == (:comment, false)

test "whatever a code's label is, an ending changes none of it" (rest: Text) {
  typed = "1 {rest.replace("/", "")}"
  expect meaning_of("{typed} -> end") == (kind_of(typed), true)
}

test "any line reads the same with any kinds of space" (picks: List<u8>, seed: Int) {
  words = [" ", " ", " ", "\t", "é", "1", ":", "#", ">", "//", "->", "end", "___", "ask if"]
  rest = picks.map(pick => words[pick % 14]).join("")
  for start in ["", "# ", "## ", " > ", "a : ", " ask if ", "1 ", "[__] ", "allow "] {
    expect meaning_of(with_mixed_spaces(start + rest, seed)) == meaning_of(start + rest)
  }
}

test "no other character is taken for a space" {
  for code in 0x21..0x3100 {
    letter = "{Char(code)}"
    label = if other_spaces.has(letter) { "a b" } else { "a{letter}b" }
    expect kind_of("1 a{letter}b") == :answer("1", label)
  }
}

expect read_line("ask if a = 1\u{3000}\t // why").padding == " \t"
