import ./author { other_spaces, with_mixed_spaces }

expect read_line("  ") == :empty
expect read_line("# Water") == :title("Water")
expect read_line("## Nets: use") == :heading("Nets: use")
expect read_line("### Nets") == :subheading
expect read_line("  > Probe: which one?") == :note("Probe: which one?")
expect read_line("eŋŋoma_2: Which: this or that?") == :question("eŋŋoma_2", "Which: this or that?")
expect read_line("\u{a0} Ask if nets = 1") == :ask_if("nets = 1")
expect read_line("  01.\tPiped") == :answer("01", "Piped")
expect read_line("96 Other: ___") == :answer("96", "Other: ___")
expect read_line("5") == :answer("5", "")
expect read_line("Village: ___") == :write_in("Village: ___")
expect read_line("  [__] nets") == :write_in("[__] nets")
expect read_line("  Allow 12-95") == :allow("12-95")
expect read_line("allow [__] days") == :write_in("allow [__] days")
expect read_line("allow : Do you?") == :question("allow", "Do you?")
expect read_line("5-9 years") == :unknown
expect read_line("What is this: a net?") == :unknown
expect read_line("1 Yes // check") == :answer("1", "Yes")
expect read_line("> See https://example.com // old") == :note("See https://example.com")
expect read_line("\u{a0} // 1 Yes") == :comment

test "any line reads the same with any comment after it" (rest: Text, comment: Text) {
  for start in ["#", "## ", "###", ">", "a:", "ask if", "1", "1 ", "[__]", "allow", "Why", "//"] {
    for space in [" ", "\t", "\u{a0}"] {
      expect read_line("{start}{rest}{space}//{comment}") == read_line("{start}{rest}")
    }
  }
}

test "an ending is read with either arrow, in any case and with any spaces, and is left out" {
  spaces = ["", " ", "\t ", "\u{a0}"]
  ending = "{spaces[each(0..4)]}{each("->", "→")}{spaces[each(0..4)]}{each("end", "END", "eNd")}"
  for (start, label) in [("2 No", "No"), ("2", ""), ("2. é ___", "é ___"), ("2 a -> b", "a -> b")] {
    for rest in ["", " \r", " // why", ending] {
      expect read_marked("{start}{ending}{rest}")
        == Marked { line: :answer("2", label), has_ending: true }
    }
  }
}

test "an arrow that's followed by anything else is ordinary text" {
  label =
    each("-> tank", "-> end of road", "-> weekend", "→ end.", "-> end//x", "- > end", "end", "→")
  expect read_marked("1 {label}") == Marked { line: :answer("1", label) }
}

expect read_marked("3 River // -> end") == Marked { line: :answer("3", "River") }
expect read_marked("// 2 No -> end") == Marked { line: :comment }

test "whatever a code's label is, an ending changes none of it" (rest: Text) {
  typed = "1 {rest.replace("/", "")}"
  expect read_marked("{typed} -> end") == Marked { line: read_line(typed), has_ending: true }
}

test "any line reads the same with any kinds of space" (picks: List<u8>, seed: Int) {
  words = [" ", " ", " ", "\t", "é", "1", ":", "#", ">", "//", "->", "end", "___", "ask if"]
  rest = picks.map(pick => words[pick % 14]).join("")
  for start in ["", "# ", "## ", " > ", "a : ", " ask if ", "1 ", "[__] ", "allow "] {
    expect read_marked(with_mixed_spaces(start + rest, seed)) == read_marked(start + rest)
  }
}

test "no other character is taken for a space" {
  for code in 0x21..0x3100 {
    letter = "{Char(code)}"
    label = if other_spaces.has(letter) { "a b" } else { "a{letter}b" }
    expect read_line("1 a{letter}b") == :answer("1", label)
  }
}
