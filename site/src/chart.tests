// The cells are 32 units wide, and the middle of the gap in the wall is 64 units from land.
const harbor = """
  ...........
  ...........
  ...........
  ...........
  ...........
  ######...##
  ...........
  ...........
  ...........
  ...........
  ...........
  """

const north_west = 2 * 11 + 2
const south_west = 8 * 11 + 2

fn harbor_chart() -> Chart {
  is_dry = harbor.bytes.filter(byte => byte != '\n').map(byte => byte == '#')
  Chart.of(Block { level: 0, left: 0, top: 0, side: 11 }, is_dry)
}

test "a cell's clearance is its distance from land" {
  clearances = harbor_chart().clearances
  expect clearances[5 * 11 + 5] == 0.0 and clearances[5 * 11 + 7] == 64.0
  expect clearances[north_west] == 96.0 and clearances[4 * 11 + 6] == 45.0
}

test "a spread goes through a gap only if it's wide enough and near enough" {
  (clearance, limit, gets_through) =
    each((64.0, 900.0, true), (65.0, 900.0, false), (64.0, 300.0, false))
  distances = harbor_chart().spread(cell => cell == north_west, clearance, limit)
  expect (distances[south_west] < unreached) == gets_through
}

test "the way round a wall turns in the gap" {
  map = harbor_chart()
  distances = map.spread(cell => cell == north_west, 64.0, unreached)
  corners = map.way_to(south_west, distances, 64.0).map(corner => map.cell_at(corner))
  expect corners.last() == south_west and corners.size <= 4
  expect corners.any(cell => cell % 11 == 7)
}

test "a chart is centered on its point" (x: i32, y: i32, level: Level) {
  map = Chart(Point { x, y }, level, 3)
  expect map.cell_at(Point { x, y }) == map.middle()
  expect map.cell_at(map.point(5)) == 5
}

test "shelter counts only the land that's within range" {
  map = harbor_chart()
  beside_wall = map.point(4 * 11 + 3)
  expect map.shelter(beside_wall, 30.0) == 0.0
  expect map.shelter(beside_wall, 900.0) == 7.0 / 16.0
}
