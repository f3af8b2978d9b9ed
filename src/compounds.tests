test "energies are scaled to the finest place that any of them uses" {
  expect parse(
    "\u{feff}# Nd Fe B\r\nα-Fe\t0 1 0  0\r\n\n Nd2Fe14B 2 14 1 -0.061\nFeB 0 1 1 -3.8e-1"
  )
    == [
      Compound { name: "α-Fe", formula: Formula { a: 0, b: 1, c: 0 }, energy: Energy.short(0) },
      Compound {
        name: "Nd2Fe14B",
        formula: Formula { a: 2, b: 14, c: 1 },
        energy: Energy.short(-61),
      },
      Compound { name: "FeB", formula: Formula { a: 0, b: 1, c: 1 }, energy: Energy.short(-380) },
    ]
}

test "the largest formula is accepted, and an energy of 21 digits needs no tail" {
  compounds = parse("X 9998 1 1 -999.999999999999999999\nY 10000 0 0 1e-18")
  expect compounds.map(compound => compound.energy)
    == [Energy.short(-999_999_999_999_999_999_999), Energy.short(1)]
}

fn mistake_in(line: [u8]) -> Mistake? {
  _ = parse(concat(["Fe 0 1 0 1e-18\n# comment\n", line])) catch bad {
    return if bad.line_number == 3 { bad.mistake } else { none }
  }

  none
}

expect mistake_in("#note\r1 1 1 0") == :hidden_line
expect mistake_in("X 1 1 1") == :wrong_field_count
expect mistake_in("X 1 1 1 0 0") == :wrong_field_count
expect mistake_in("X\u{1b}[2J 1 1 1 0") == :bad_name
expect mistake_in(concat([[u8(0xff)], " 1 1 1 0"])) == :bad_name
expect mistake_in("Fe 0 1 0 0.1") == :repeated_name(1)

// Joining two exported lists leaves the second one's byte order mark in front of a name.
test "a name can't have a character that's invisible" {
  name = each("\u{feff}Fe", "Fe\u{200b}", "F\u{ad}e", "Fe\u{2060}", "Fe\u{fe0f}", "\u{3164}")
  expect mistake_in("{name} 0 1 0 -1") == :bad_name
}

// The first and last codes of each run of characters that show nothing, or only a blank.
const invisible = [
  (0x0, 0x20),           // controls and the space
  (0x7f, 0xa0),          // controls and the no-break space
  (0xad, 0xad),          // the soft hyphen
  (0x34f, 0x34f),        // the grapheme joiner
  (0x61c, 0x61c),        // the Arabic letter mark
  (0x115f, 0x1160),      // Hangul fillers
  (0x1680, 0x1680),      // the Ogham space
  (0x17b4, 0x17b5),      // Khmer inherent vowels
  (0x180b, 0x180f),      // Mongolian selectors
  (0x2000, 0x200f),      // spaces, joiners and marks of direction
  (0x2028, 0x202f),      // line breaks, marks of direction and a space
  (0x205f, 0x206f),      // a space, invisible operators and marks of direction
  (0x2800, 0x2800),      // the blank Braille pattern
  (0x3000, 0x3000),      // the ideographic space
  (0x3164, 0x3164),      // a Hangul filler
  (0xfe00, 0xfe0f),      // variation selectors
  (0xfeff, 0xfeff),      // the byte order mark
  (0xffa0, 0xffa0),      // a Hangul filler
  (0xfff0, 0xfffb),      // reserved codes, and the marks around an annotation
  (0x1bca0, 0x1bca3),    // shorthand controls
  (0x1d173, 0x1d17a),    // musical controls
  (0xe0000, 0xe0fff),    // tags and variation selectors
  (0x10fe80, 0x10feff),  // private codes that Stet uses for bytes that aren't UTF-8
]

test "of all of Unicode, a name may have just the characters that aren't invisible" {
  var refused = List<(Int, Int)>()
  for code in 0..=0x10ffff {
    c = Char.of(u32(code)) else continue
    if parse_name("Fe{c}B") is not none { continue }
    if edit refused.last() is some(run) and run.1 == code - 1 {
      run.1 = code
    } else {
      refused.push((code, code))
    }
  }

  expect refused == invisible
}

expect mistake_in("Nd₂Fe₁₄B′(e\u{301}) 2 14 1 0") is none
expect mistake_in("X 1 -1 1 0") == :bad_count
expect mistake_in("X 1 0.5 1 0") == :bad_count
expect mistake_in("X 1 10001 1 0") == :bad_count
expect mistake_in("X 0 0 0 0") == :bad_total
expect mistake_in("X 9999 1 1 0") == :bad_total
expect mistake_in("X 1 1 1 nan") == :bad_energy(:malformed)
expect mistake_in("X 1 1 1 -1000") is none
expect mistake_in("X 1 1 1 1e999") is none
