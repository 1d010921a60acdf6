// The claims about free names go by `name_key`, so only these tests would notice a mistake in it.

fn chars_with(property: Str) -> List<Char> {
  ranges = unicode.property_ranges(property) else panic("Unicode has that property")
  var chars = List<Char>()
  for range in ranges.chunks(2) {
    for code in range[0]..=range[1] { chars.push(Char(code)) }
  }

  chars
}

const unseen = chars_with("White_Space") + chars_with("Default_Ignorable_Code_Point")

test "nothing that leaves no mark makes a name different, wherever it's put" {
  name = each("EVT-1", "Rev B 2", "Re\u{301}f")
  for (at, _) in unicode.char_indices("{name}.") {
    for extra in unseen {
      expect name_key("{name[..at]}{extra}{name[at..]}") == name_key(name)
    }
  }
}

test "of all the characters, just those that look blank by themselves leave a name the same" {
  set_time_limit(2m)
  for code in 0..=0x10ffff {
    extra = Char.of(code) else continue
    is_blank = looks_blank("{extra}")
    for name in ["{extra}EVT-1", "EVT{extra}-1", "EVT-1{extra}"] {
      expect (name_key(name) == name_key("EVT-1")) == is_blank
    }
  }
}

test "any further letter, digit or sign makes a name different" (before: Text, after: Text) {
  for extra in "aZ0.-_é板".chars {
    expect name_key("{before}{extra}{after}") != name_key("{before}{after}")
  }
}

test "a name looks blank unless it has a character that's drawn" {
  for extra in unseen + ['\u{7}', '\u{2800}'] {
    expect looks_blank("{extra}") and looks_blank("\u{a0}{extra}\u{2060}")
    for drawn in "a0.-é板⠁".chars { expect not looks_blank("{extra}{drawn}{extra}") }
  }
}

test "a modification from before wordings were kept has its first, by whoever saved it last" {
  (hana, hugo) = (
    Stamp { user_id: "hana", at: Moment.epoch() },
    Stamp { user_id: "hugo", at: Moment.epoch() + 1h },
  )
  procedure = Procedure { instructions: "Solder it.", minutes: 5 }
  undo = Undoing { instructions: "Lift it.", minutes: 5 }
  details = ModDetails { title: "Pull-ups", reason: "", apply: procedure, undo }
  saved = Mod { details, defined: hana }
  expect saved.present_wording().written == hana
  expect Mod { ..saved, edited: hugo }.present_wording().written == hugo
  expect Entry { change: :worked(Work { apply: Set.of([1]) }), note: "", made: hana }.version_of(1)
    == saved.version
}
