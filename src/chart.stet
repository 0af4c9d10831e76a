// Draws the flask in characters, to fit a terminal that's 80 wide.
import ./game { Game }
import ./grain { Grain, PlayerId }
import ./grid { Grid, Length, Spot, max_length }
import ./shortlist { max_listed }
import ./square { degree }

const max_rows = 24
const max_columns = 72
const columns_per_label = 10

// On a coarse map, a character stands for a sample of its squares that's at most this tall. So a
// map of a larger flask costs no more.
const max_samples_per_row = 10

const blank: u8 = '.'

// The largest grains' marks, in order.
pub const grain_marks = "ABCDEFGHIJKLMNOPQRST"

// Every grain that's listed has a mark.
claim grain_marks.size >= max_listed

pub table Layer | legend: Str {
  owners        | "# yours  + your pool  A rival  a its pool  : shared  * burner  ~ warm  . cool"
  grains        | "A-T as listed by grains  % a smaller grain  o trapped pool"
  heat          | "tens of degrees: . under 30  3-4 still freezes  5-9 too warm  ! 100 or more"
}

// The squares per row of characters. A column has half as many, since a character is about twice as
// tall as it's wide, and angles should look true.
pub type Scale = Int where 1 <= it <= max_length

pub data Focus { center: Spot, scale: Scale }

data Window { left: Int, top: Int, scale: Scale }

fn whole_flask(grid: Grid) -> Window {
  scale = max(grid.height.ceil_div(max_rows), (2 * grid.width).ceil_div(max_columns))
  Window { left: 0, top: 0, scale }
}

fn around(grid: Grid, focus: Focus) -> Window {
  Window {
    left: span_start(focus.center.x, focus.scale * max_columns / 2, grid.width),
    top: span_start(focus.center.y, focus.scale * max_rows, grid.height),
    scale: focus.scale,
  }
}

// Near the glass, the window slides inward to stay full.
fn span_start(center: Int, span: Int, length: Length) -> Int {
  (center - span / 2).clamp(0, max(length - span, 0))
}

fn Window.x_of(self, column: Int) -> Int { @left + column * @scale / 2 }

fn Window.y_of(self, row: Int) -> Int { @top + row * @scale }

// Returns a ruler of x, the rows with their y, and a legend.
pub fn draw(game: Game, layer: Layer, focus: Focus?, viewer: PlayerId?) -> List<Text> {
  grid = game.board.flask.grid
  window = if focus is some(close_up) { around(grid, close_up) } else { whole_flask(grid) }
  columns = min(max_columns, (2 * (grid.width - window.left)).ceil_div(window.scale))
  rows = min(max_rows, (grid.height - window.top).ceil_div(window.scale))

  var ruler = "    "
  for column in 0..columns by columns_per_label {
    ruler.add("{window.x_of(column)}".pad_end(columns_per_label))
  }

  var lines: List<Text> = [ruler.trim_end()]
  for row in 0..rows {
    var line = "{window.y_of(row)}".pad_start(3) + " "
    for column in 0..columns {
      marks = sample(grid, window, column, row).map(spot => mark(game, layer, spot, viewer))
      line.push(most_telling(marks))
    }

    lines.push(line)
  }

  lines.push(layer.legend)
  lines
}

// The squares that one character stands for.
fn sample(grid: Grid, window: Window, column: Int, row: Int) -> List<Spot> {
  left = window.x_of(column)
  right = window.x_of(column + 1).clamp(left + 1, grid.width)
  bottom = min(window.y_of(row + 1), grid.height)
  stride = window.scale.ceil_div(max_samples_per_row)
  var spots = List<Spot>()
  for y in window.y_of(row)..bottom by stride {
    for x in left..right by stride { spots.push(Spot { x, y }) }
  }

  spots
}

// The commonest mark that isn't blank, so that a young crystal or a thin arm still shows.
fn most_telling(marks: [u8]) -> u8 {
  var counts = [0; 128], best = blank
  for each_mark in marks {
    if each_mark == blank { continue }
    counts[each_mark] += 1
    if counts[each_mark] > counts[best] { best = each_mark }
  }

  best
}

fn mark(game: Game, layer: Layer, spot: Spot, viewer: PlayerId?) -> u8 {
  match layer {
    :owners => owner_mark(game, spot, viewer)
    :grains => grain_mark(game, spot)
    :heat => heat_mark(game.board.flask.at(spot).temperature)
  }
}

fn owner_mark(game: Game, spot: Spot, viewer: PlayerId?) -> u8 {
  square = game.board.flask.at(spot)
  if game.board.burner.flame.covers(spot) { return '*' }
  if square.grain() is some(grain) {
    return if grain.owner == viewer { '#' } else { game.player(grain.owner).name[0].upper_ascii() }
  }

  if game.board.pool_at(spot) is some(pool) {
    holder = pool.holder else return ':'
    return if holder == viewer { '+' } else { game.player(holder).name[0] }
  }

  if square.can_freeze() { blank } else { '~' }
}

fn grain_mark(game: Game, spot: Spot) -> u8 {
  grain = game.board.flask.at(spot).grain()
    else return if game.board.pool_at(spot) is none { blank } else { 'o' }
  largest = game.board.grains.leaders
  if largest.find_where(entry => entry.grain == grain) is some(at) { grain_marks[at] } else { '%' }
}

fn heat_mark(temperature: Int) -> u8 {
  tens = temperature / (10 * degree)
  if tens < 3 { blank } else if tens < 10 { '0' + u8(tens) } else { '!' }
}
