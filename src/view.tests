// Where the keys of the main screen lead. The other view_*.tests are about what it shows.
import ./sittings { down, end, example, medium, right, screen_after, screen_of, up }

test "n and p go from drop to drop, and say when there are no more" {
  expect screen_after("nnn").contains("Childcare aid stops above $900.00")
  expect screen_after("nnnp").contains("Slope:")
  expect screen_after("p").contains("There's no cliff or slope at lower earnings.")
}

test "r goes to the recovery, which c can compare from" {
  expect screen_after("r").contains("A week at $545.18")
  expect screen_after("r").contains("Take-home         $840.96")
  expect screen_after("rc{right}").contains("From $545.18, +$14.82 of pay (1.0 h)")
}

test "Enter zooms in on a drop, and 0 zooms out again" {
  expect screen_after("\r").contains("$450") and not screen_after("\r").contains("$1,000")
  expect screen_after("\r0") == screen_after("n")
}

test "= and ↑ do what + does, ↓ what - does, and Esc what 0 does" {
  (keys, same) = each(("=", "+"), (up, "+"), (down, "-"), ("\r\x1b", "\r0"))
  expect screen_of(example(), keys, medium) == screen_of(example(), same, medium)
  expect screen_of(example(), keys, medium) != screen_of(example(), "", medium)
}

test "g selects a drop only if it's in the cursor's column" {
  // At 80 by 24, the cliff at $900.01 is in the column from $878.06 to $907.32.
  selected = ["878.05", "878.06", "907.32", "907.33"].filter(wage => {
    screen_after("g{wage}\r").contains("lost at $900.01")
  })

  expect selected == ["878.06", "907.32"]
}

test "a notice lasts until the next key" {
  expect not screen_after("p{right}").contains("There's no")
}

test "N and P find a dip" {
  expect screen_after(each("N", "{end}P")).contains("Dip: $0.01 lost at")
}
