// The picture of the road. It follows the herd, and zooms out to fit a wide gap.
import extra/tui { Color, Frame, Style }
import ./camel { Camel }
import ./crossing { Crossing }
import ./expedition { Expedition }
import ./road
import ./supply_line

const most_columns_per_mile = 4.0

const sky: Color = :numbered(153)
const sand: Color = :numbered(223)
const track: Color = :numbered(180)
const ink: Color = :numbered(236)
const water: Color = :numbered(25)
const clay: Color = :numbered(124)

const palm = ["▞▀▄▀▚", " ▞█▚ ", "  ▐  ", "  ▐  "]
const facing_out = ["▗▟▖▐▀", "▐▀▜▘ "]
const facing_home = ["▀▌▗▙▖", " ▝▛▀▌"]
const sprite_width = 5

// Miles here count from the well at the start of the current gap.
type Camera { mile: F64, column: F64, columns_per_mile: F64 }

fn Camera.column_of(self, mile: F64) -> Int {
  (@column + (mile - @mile) * @columns_per_mile).round().to_int_clamped(-1_000_000, 1_000_000)
}

fn Camera.mile_at(self, column: Int) -> Int {
  (@mile + (F64(column) - @column) / @columns_per_mile).to_int_clamped(-1_000_000, 1_000_000)
}

// `progress` is how much of the current hour has passed, from 0 to 1.
pub fn draw(edit frame: Frame, expedition: Expedition, progress: F64) {
  crossing = expedition.crossing
  road_ahead = F64(max(frame.columns * 3 / 4 - 4, 1))
  camera = Camera {
    mile: if crossing.has_herd_left() { position(crossing.camels[0], progress) } else { 0.0 },
    column: F64(frame.columns / 4),
    columns_per_mile: min(most_columns_per_mile, road_ahead / F64(crossing.gap.width)),
  }

  draw_desert(edit frame, (F64(crossing.gap.start) + camera.mile) * most_columns_per_mile)
  var captions = Captions {}
  draw_wells(edit frame, edit captions, camera, crossing)
  draw_depots(edit frame, edit captions, camera, expedition)
  draw_camels(edit frame, camera, crossing, progress)
}

fn position(camel: Camel, progress: F64) -> F64 {
  F64(camel.mile) + F64(camel.heading()) * progress
}

// The dunes are far away, so they scroll more slowly than the road.
fn draw_desert(edit frame: Frame, scroll: F64) {
  horizon = frame.rows - 7
  for row in 0..frame.rows {
    background = if row <= horizon { sky } else if row == frame.rows - 2 { track } else { sand }
    frame.put(0, row, " ".repeat(frame.columns), Style { background })
  }

  frame.put(frame.columns * 5 / 6, horizon / 3, "☀", Style {
    color: :numbered(208),
    background: sky,
  })

  heights = [" ", "▁", "▂", "▃", "▄", "▅", "▆", "▇"]
  for column in 0..frame.columns {
    x = F64(column) + scroll / 4.0
    height = (3.5 + 2.5 * (x / 7.0).sin() + 1.5 * (x / 3.1).sin()).to_int_clamped(0, 7)
    frame.put(column, horizon, heights[height], Style { color: sand, background: sky })
  }
}

// The numbers on the bottom row. One that would touch an earlier one is left out.
type Captions { spans: List<(Int, Int)> = [] }

fn Captions.put(edit self, edit frame: Frame, center: Int, text: Str, color: Color) {
  if center < 0 or center >= frame.columns { return }
  start = max(min(center - text.size / 2, frame.columns - text.size), 0)
  end = start + text.size
  if @spans.any(span => start <= span.1 and span.0 <= end) { return }
  @spans.push((start, end))
  frame.put(start, frame.rows - 1, text, Style { color, background: sand })
}

fn draw_wells(edit frame: Frame, edit captions: Captions, camera: Camera, crossing: Crossing) {
  gap = crossing.gap
  is_close_up = camera.columns_per_mile >= 2.0
  captions.put(edit frame, camera.column_of(0.0), gap.start.with_commas(), water)
  captions.put(edit frame, camera.column_of(F64(gap.width)), gap.end().with_commas(), water)
  for mile in camera.mile_at(-sprite_width)..=camera.mile_at(frame.columns + sprite_width) {
    column = camera.column_of(F64(mile))
    if road.has_well(gap.start + mile) {
      style = Style { color: :numbered(231), background: water }
      if is_close_up or mile == 0 or mile == gap.width {
        draw_sprite(edit frame, column - 2, frame.rows - 6, palm, :numbered(28))
      }

      if is_close_up {
        frame.put(column - 1, frame.rows - 2, "(≈)", style)
      } else {
        frame.put(column, frame.rows - 2, "≈", style)
      }

      captions.put(edit frame, column, (gap.start + mile).with_commas(), water)
    } else if is_close_up and gap.start + mile >= 0 {
      frame.put(column, frame.rows - 2, "·", Style { color: ink, background: track })
    }
  }
}

// Shows the depots that are in use, and any jars that a change of plan has left elsewhere.
fn draw_depots(edit frame: Frame, edit captions: Captions, camera: Camera, expedition: Expedition) {
  planned = expedition.plan.depots
  depots = supply_line.survey(expedition.crossing, planned, expedition.guide.stride)
  for mile, pile in expedition.crossing.piles {
    is_depot = depots.any(depot => depot.mile == mile)
    if not is_depot and pile.jars == 0 { continue }
    column = camera.column_of(F64(mile))
    mark = if not is_depot { "∘" } else if planned.any(depot => depot == mile) { "▲" } else { "△" }
    frame.put(column, frame.rows - 2, mark, Style { color: clay, background: track })
    captions.put(edit frame, column, "{pile.jars}", clay)
  }
}

// The herd stands or marches in single file. Shuttles come home by the far side of the road.
fn draw_camels(edit frame: Frame, camera: Camera, crossing: Crossing, progress: F64) {
  camels = crossing.camels + crossing.sold.filter(camel => not camel.is_resting())
  herd = camels.filter(camel => camel.is_resting() or camel.destination() != 0)
  if herd.first() is some(leader) {
    nose = camera.column_of(position(leader, progress))
    draw_group(edit frame, nose, heading: 1, count: herd.size, shown: min(herd.size, 3))
  }

  for heading in [-1, 1] {
    shuttles = camels.filter(camel => camel.heading() == heading and camel.destination() == 0)
    for group in close_groups(shuttles, camera) {
      nose = camera.column_of(position(group[0], progress))
      draw_group(edit frame, nose, heading, count: group.size, shown: 1)
    }
  }
}

// Groups camels that are walking the same way, so that their pictures don't overlap. Each group
// begins with its leader.
fn close_groups(camels: [Camel], camera: Camera) -> List<List<Camel>> {
  reach = F64(sprite_width) / camera.columns_per_mile
  var groups = List<List<Camel>>()
  for camel in camels.sorted_by(camel => -camel.heading() * camel.mile) {
    if groups.last() is some(group) and F64((group[0].mile - camel.mile).abs()) < reach {
      groups[groups.size - 1].push(camel)
    } else {
      groups.push([camel])
    }
  }

  groups
}

// Draws the first few of a group, and says how many there are if that isn't all.
fn draw_group(edit frame: Frame, nose: Int, heading: Int, count: Size, shown: Size) {
  (left, top) = if heading > 0 {
    (nose - sprite_width, frame.rows - 4)
  } else {
    (nose + 1, frame.rows - 6)
  }

  for behind in 0..shown {
    if heading > 0 {
      draw_sprite(edit frame, left - behind * (sprite_width + 1), top, facing_out, :numbered(94))
    } else {
      draw_sprite(edit frame, left + behind * (sprite_width + 1), top, facing_home, :numbered(137))
    }
  }

  if count > shown {
    background = if heading > 0 { sand } else { sky }
    rear = left - heading * (shown - 1) * (sprite_width + 1)
    frame.put(rear, top - 1, "×{count}", Style { color: ink, background })
  }
}

// Spaces in a sprite are transparent.
fn draw_sprite(edit frame: Frame, left: Int, top: Int, sprite: [Str], color: Color) {
  for row, line in sprite {
    for column, char in line.char_list() {
      if char != ' ' {
        frame.put(left + column, top + row, "{char}", Style { color, background: sand })
      }
    }
  }
}
