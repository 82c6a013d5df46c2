import json
import unicode
import ./samples

// The characters at both ends of each range that Unicode calls a space, invisible or a control, and
// the blanks that no property finds.
fn unseen_chars() -> List<Char> {
  blanks: List<Char> = [
    '\u{2800}',   // BRAILLE PATTERN BLANK
    '\u{13441}',  // EGYPTIAN HIEROGLYPH FULL BLANK
    '\u{13442}',  // EGYPTIAN HIEROGLYPH HALF BLANK
    '\u{16fe4}',  // KHITAN SMALL SCRIPT FILLER
    '\u{1d159}',  // MUSICAL SYMBOL NULL NOTEHEAD
  ]
  blanks
    + ["White_Space", "Default_Ignorable_Code_Point", "Cc"]
      .flat_map(property => unicode.property_ranges(property) else panic("it's a property"))
      .map(code => Char.of(u32(code)) else panic("it's a character"))
}

// Whether the record can still be read once the text `was` in it has become `now`.
fn is_read<T: Json + Owned>(record: T, was: Text, now: Text) -> Bool {
  body = json.encode(record)
  expect body.contains(json.encode(was))
  _ = json.decode_strict<T>(body.replace(json.encode(was), json.encode(now))) catch _ {
    return false
  }

  true
}

// Returns whether each field that has an id can have this one.
fn is_read_as_each_id(id: Text) -> List<Bool> {
  requirement = samples.requirement("R1", ["R2"], ["P1"])
  ["R1", "R2", "P1"].map(was => is_read(requirement, was, id))
    + ["AP-1", "R1"].map(was => is_read(samples.approval(2, 3), was, id))
    + ["S1", "CFG-A", "CFG-B", "R1"].map(was => is_read(samples.similarity(), was, id))
    + ["failed-1", "P1", "R1", "CFG-B"].map(was => is_read(samples.run(:failed, 1), was, id))
    + [is_read(Procedure { id: "P1", title: "Bench" }, "P1", id)]
}

test "no id has a character that its reader would overlook" {
  unseen = each(unseen_chars())
  for id in ["{unseen}", "{unseen}A-1", "A-1{unseen}"] {
    expect not is_read_as_each_id(id).has(true)
  }

  // A plain space between two words is the only one that looks like what it is.
  expect is_read_as_each_id("A{unseen}1").all(is_accepted => is_accepted == (unseen == ' '))
}

test "an id may be in any script, and have spaces and signs inside it" {
  id = each("3.10", "Mod B, rev. 2", "R2 & co/x", "Prüfung-1", "e\u{301}", "要求-1", "§4.2 ±5°")
  expect not is_read_as_each_id(id).has(false)
}

test "a Braille cell with any dots can be seen" {
  cell = Char.of(u32(0x2800 + each(1..256))) else panic("it's a character")
  expect not is_read_as_each_id("{cell}").has(false)
}

test "an approver's name has something to read" {
  unseen = each(unseen_chars())
  expect not is_read(samples.approval(2, 3), "Ines Roy", "{unseen}".repeat(each(0..3)))

  // Some names are spelled with invisible characters.
  for name in ["Ines{unseen}Roy", "辻\u{e0100}"] {
    expect is_read(samples.approval(2, 3), "Ines Roy", name)
  }
}

test "a requirement gets each statement that lists it, once and in order" {
  statements: List<Statement> = [
    Frozen.of(samples.similarity("S2", listing: ["R1", "absent", "R2", "R1"])),
    Frozen.of(samples.similarity("S3", listing: [])),
    Frozen.of(samples.similarity("S1", listing: ["R1", "r3"])),
  ]
  requirements = ["R1", "R2", "R3"].map(id => samples.requirement(id))
  made = dossiers(requirements, [], statements, [[], [], []])
  expect made.map(dossier => dossier.statements.map(statement => statement.id))
    == [["S2", "S1"], ["S2"], []]
}

// Returns each character that an id can have inside it.
fn id_chars() -> List<Char> {
  List
    .filled_by(0x110000, code => u32(code))
    .filter_map(code => Char.of(code))
    .filter(c => c == ' ' or is_visible(c))
}

test "only spaces, underscores, hyphens and dashes are left out of a name" {
  expect id_chars().filter(c => looks_alike("A{c}1", "A1"))
    == " -_\u{2010}\u{2011}\u{2012}\u{2013}\u{2014}\u{2015}\u{2212}".char_list()
}

test "only the case of A to Z is ignored" {
  letters =
    "0123456789ABCDEFGHIJKLMNOPQRSTUVWXYZabcdefghijklmnopqrstuvwxyz.Ééßİı\u{212a}".char_list()
  for at, a in letters {
    for other_at, b in letters {
      is_pair = 10 <= min(at, other_at) < 36 and (at - other_at).abs() == 26
      expect looks_alike("{a}", "{b}") == (a == b or is_pair)
    }
  }
}

test "either name may have any number of separators, but the rest has to match in order" {
  alike: List<Id> = ["CFG-B", "cfgb", "-C_f g \u{2014} B_", "Cfg--\u{2212}b"]
  name = each(alike)
  expect alike.all(other => looks_alike(name, other))

  other: Id = each("CFG", "CFG-B2", "CFG-BB", "XCFG-B", "B-CFG", "CFG.B", "-")
  expect not looks_alike(name, other) and not looks_alike(other, name)
}
