// What the main screen leaves out, and what it keeps whole, where room is short.
import ./household { HourlyPay, Household }
import ./model { money_text, monthly }
import ./samples { graph_of }
import ./screens { amounts_in }
import ./sittings { example, opened, screen_of, smallest }
import ./view { App }
import ./viewer { Viewer }

type Pay = Int where 0 <= it <= 1100_00

// Cents of any length, up to $400 million.
type Digit = Int where 0 <= it <= 4
type Zeros = Int where 0 <= it <= 10
data Figure { first: Digit, zeros: Zeros }

fn Figure.cents(self) -> Int { @first * Int(10).pow(@zeros) }

test "a window that's too small says so" {
  expect screen_of(example(), "", each((59, 24), (80, 17))).contains("The graph needs a window")
  expect screen_of(example(), "", smallest).contains("Take-home")
}

test "at 60 columns, the comparison leaves out words to keep its verdict" {
  (wage, line) = each(
    (1200, "From $400.00, +$800.00 of pay (50.0 h): $157.30 better off"),
    (1400, "From $400.00, +$1,000.00 (62.5 h): $294.00 better off"),
  )
  expect screen_of(example(), "g{wage}\r", smallest).lines().has("● {line}")
}

test "at 60 columns, the recovery leaves out the amount that doesn't fit" {
  (keys, line) = each(
    ("", "Back at $545.18, until $900.00: $125.18 more pay than at …"),
    ("nnn", "Back to $876.86 at $1,049.49: $149.49 more pay than at …"),
  )
  expect screen_of(example(), keys, smallest).lines().has("◆ {line}")
}

test "in any window, the verdict is whole, however long the figures" (
  earnings: Pay,
  wage: Pay,
  hourly_pay: HourlyPay?,
  grant: Figure,
  extra: (u8, u8),
) {
  if wage == earnings { return }
  amount = money_text(grant.cents()).replace(",", "")
  limit = money_text(min(earnings, wage)).replace(",", "")

  // The second rule makes up the loss, so that the curve is short.
  rules = "benefit A\npays {amount}\nstops above {limit}\nbenefit B\npays {amount}\nstarts at 1101"
  var viewer = Viewer.of(Household { earnings, hourly_pay }, graph_of(rules, 1100_00))
  viewer.go_to(wage, 20)

  had = earnings + if earnings < wage { grant.cents() } else { 0 }
  has = wage + if wage < earnings { grant.cents() } else { 0 }
  way = if has < had { "WORSE" } else { "better" }
  for (keys, gain, ending) in [
    ("", has - had, ""),
    ("m", monthly(has) - monthly(had), " a month"),
  ] {
    verdict = if has == had {
      ": no better off"
    } else {
      ": {money_text(gain.abs())} {way} off{ending}"
    }

    for (width, height) in [smallest, (60 + Int(extra.0), 18 + Int(extra.1))] {
      rows = screen_of(App { viewer }, keys, (width, height))
      expect rows.lines().any(row => row.starts_with("● From ") and row.ends_with(verdict))
    }
  }
}

test "at any width, each amount in the words is whole, even in a name or below zero" {
  app = opened(
    "earnings = 100; name = The family whose rent is $1,234.50 a week; hourly_pay = 16",
    "tax Fee of $2000.00; charges 2000; benefit Grant for the first of two children; pays 50;"
      + "deducts Fee of $2000.00; stops above 1234.56",
  )
  for keys in ["", "nw"] {
    whole = amounts_in(screen_of(app, keys, (240, 40)))
    for width in 60..=120 {
      // The graph's own labels depend on its size, so there only the words that are cut are read.
      screen = screen_of(app, keys, (width, 40))
      words = screen.words().filter(word => keys != "" or word.contains("…"))
      expect amounts_in(words.join(" ")).all(amount => whole.has(amount))
    }
  }
}
