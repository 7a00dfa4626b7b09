// The stretch of earnings that's on the screen, and how it's shared among columns.
import ./scheme { Wage }

// The closest zoom shows this many cents.
const min_size = 20

pub type Columns = Int where 1 <= it <= 65_535  // A terminal reports its width in 16 bits.

// It includes both ends.
pub data Window { first: Wage, last: Wage } where first <= last

pub fn Window.size(self) -> Int { @last - @first + 1 }

pub fn Window.has(self, wage: Int) -> Bool { @first <= wage <= @last }

// Where several columns show one cent, this is the first of them.
pub fn Window.column_of(self, wage: Wage, columns: Columns) -> Size {
  require @has(wage)
  claim result < columns
  claim result * @size() <= (wage - @first) * columns < (result + 1) * @size()

  (wage - @first) * columns / @size()
}

// The wage whose income a column shows. It's the column's last, so that a cliff shows in the same
// column as its mark.
pub fn Window.wage_in(self, column: Size, columns: Columns) -> Wage {
  require column < columns
  claim @has(result)
  claim (result - @first) * columns < (column + 1) * @size() <= (result + 1 - @first) * columns

  @first + ((column + 1) * @size()).ceil_div(columns) - 1
}

// A window of about `size` cents, as near to centered on `middle` as the range allows.
pub fn around(middle: Wage, size: Int, last_wage: Wage) -> Window {
  require middle <= last_wage
  claim result.has(middle) and result.last <= last_wage
  claim result.first <= max(middle - size / 2, 0)
  claim result.last >= min(middle + (size - 1) / 2, last_wage)

  fitting = min(max(size, min_size), last_wage + 1)
  first = (middle - fitting / 2).clamp(0, last_wage + 1 - fitting)
  Window { first, last: first + fitting - 1 }
}

// The same zoom, moved if `wage` is out of sight.
pub fn Window.showing(self, wage: Wage, last_wage: Wage) -> Window {
  require wage <= last_wage and @last <= last_wage
  claim result.has(wage) and result.last <= last_wage

  if @has(wage) { self } else { around(wage, @size(), last_wage) }
}

// The lowest and highest wages that share a column with this one.
pub fn Window.wages_beside(self, wage: Wage, columns: Columns) -> (Wage, Wage) {
  require @has(wage)
  claim @first <= result.0 <= wage <= result.1 <= @last
  claim every other in @first..@last + 1 {
    (result.0 <= other <= result.1) == (@column_of(other, columns) == @column_of(wage, columns))
  }

  column = @column_of(wage, columns)
  (if column == 0 { @first } else { @wage_in(column - 1, columns) + 1 }, @wage_in(column, columns))
}

// The largest of 1, 2, 5, 10, 20, 50 … that isn't above `most`, or else 1.
pub fn round_step(most: Int) -> Int {
  claim result >= 1

  var power = 1
  while power <= most / 10 { power *= 10 }
  if most >= 5 * power { 5 * power } else if most >= 2 * power { 2 * power } else { power }
}
