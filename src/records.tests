import json
import unicode
import ./samples

// The characters at both ends of each range that Unicode calls a space, invisible or a control.
fn unseen_chars() -> List<Char> {
  ["White_Space", "Default_Ignorable_Code_Point", "Cc"]
    .flat_map(property => unicode.property_ranges(property) else panic("it's a property"))
    .map(code => Char.of(u32(code)) else panic("it's a character"))
}

// Whether the record can still be read once the text `was` in it has become `now`.
fn is_read<T: Json + Owned>(record: T, was: Text, now: Text) -> Bool {
  body = json.encode(record)
  expect body.contains(json.encode(was))
  _ = json.decode_strict<T>(body.replace(json.encode(was), json.encode(now))) catch _ {
    return false
  }

  true
}

// Returns whether each field that has an id can have this one.
fn is_read_as_each_id(id: Text) -> List<Bool> {
  requirement = samples.requirement("R1", ["R2"], ["P1"])
  ["R1", "R2", "P1"].map(was => is_read(requirement, was, id))
    + ["AP-1", "R1"].map(was => is_read(samples.approval(2, 3), was, id))
    + ["failed-1", "P1", "R1", "CFG-B"].map(was => is_read(samples.run(:failed, 1), was, id))
    + [is_read(Procedure { id: "P1", title: "Bench" }, "P1", id)]
}

test "no id has a character that its reader would overlook" {
  unseen = each(unseen_chars())
  for id in ["{unseen}", "{unseen}A-1", "A-1{unseen}"] {
    expect not is_read_as_each_id(id).has(true)
  }

  // A plain space between two words is the only one that looks like what it is.
  expect is_read_as_each_id("A{unseen}1").all(is_accepted => is_accepted == (unseen == ' '))
}

test "an id may be in any script, and have spaces and signs inside it" {
  id = each("3.10", "Mod B, rev. 2", "R2 & co/x", "Prüfung-1", "e\u{301}", "要求-1", "§4.2 ±5°")
  expect not is_read_as_each_id(id).has(false)
}

test "an approver's name has something to read" {
  unseen = each(unseen_chars())
  expect not is_read(samples.approval(2, 3), "Ines Roy", "{unseen}".repeat(each(0..3)))

  // Some names are spelled with invisible characters.
  for name in ["Ines{unseen}Roy", "辻\u{e0100}"] {
    expect is_read(samples.approval(2, 3), "Ines Roy", name)
  }
}
