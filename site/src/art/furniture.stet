// The big solid things, drawn over the boxes that the bottle collides with.
import browser
import ../rules/geometry { Rect, point }
import ../rules/kitchen { chimney, counter, floor, fridge, hood, table_top }
import ./sketch {
  Pen, at, box, box_of, circle, coral, fill, ink, inked, label, line, outline, paper, steel,
}

const wood = "#dba36a"
const cooker_left = 1130.0
const cooker_width = counter.right - cooker_left

// The outer edge of each piece, which is drawn with the piece and then again over the stains.
const shelf_shapes: List<Text> = kitchen.shelves.map(shelf => box_of(shelf, radius: 4.0))
const sill_shape = box_of(kitchen.sill, radius: 5.0)
const cupboards_shape = box(-10.0, counter.top, cooker_left + 10.0, counter.height())
const cooker_shape = box(cooker_left, counter.top, cooker_width, counter.height(), radius: 4.0)
const chimney_shape = box_of(chimney)
const hood_shape = box_of(hood, radius: 10.0)
const table_shape = box_of(table_top, radius: 6.0)
const fridge_shape = box_of(Rect { ..fridge, right: fridge.right + 30.0 }, radius: 14.0)
const floor_shape = "M0 {floor}H{kitchen.width}"

const shapes: List<Text> = shelf_shapes + [
  sill_shape,
  cupboards_shape,
  cooker_shape,
  chimney_shape,
  hood_shape,
  table_shape,
  fridge_shape,
  floor_shape,
]

pub fn draw_outlines(pen: Pen) {
  for shape in shapes { outline(pen, shape) }
}

pub fn draw(pen: Pen) {
  for solid in kitchen.shelves + [kitchen.sill, hood, chimney, fridge, table_top] {
    shadow(pen, solid)
  }

  for i, shelf in kitchen.shelves { bracketed_shelf(pen, shelf, shelf_shapes[i]) }
  inked(pen, sill_shape, paper)
  cupboards(pen)
  inked(pen, cooker_shape, "#f7efdc")
  at(pen, point(cooker_left, counter.top), () => cooker_face(pen))
  extractor(pen)
  dining_table(pen)
  inked(pen, fridge_shape, "#f5a08c")
  at(pen, point(fridge.left, fridge.top), () => fridge_face(pen))
  outline(pen, floor_shape)
}

fn shadow(pen: Pen, solid: Rect) {
  fill(
    pen,
    box(solid.left - 8.0, solid.top + 12.0, solid.width(), solid.height(), radius: 6.0),
    "#1d4a5520",
  )
}

fn bracketed_shelf(pen: Pen, shelf: Rect, shape: Str) {
  for x in [shelf.left + 50.0, shelf.right - 50.0] {
    fill(pen, "M{x - 7.0} {shelf.bottom}h14v26q0 16 -7 22q-7 -6 -7 -22z", "#8fb5b3")
  }

  inked(pen, shape, wood)
  line(pen, "M{shelf.left + 24.0} {shelf.top + 9.0}h90m40 5h70", "#c48a52", 2.0)
}

fn cupboards(pen: Pen) {
  inked(pen, cupboards_shape, "#3f7f86")
  fill(pen, box(0.0, floor - 28.0, cooker_left, 26.0), "#2f5f6a")
  for i in 0..6 {
    x = 14.0 + F64(i) * 185.0
    fill(pen, box(x, 1044.0, 175.0, 206.0, radius: 6.0), "#4f979b")
    line(pen, box(x + 20.0, 1064.0, 135.0, 166.0, radius: 3.0), "#3f7f86", 4.0)
    fill(pen, circle(x + (if i % 2 == 0 { 165.0 } else { 10.0 }), 1100.0, 6.0), "#f3cf7a")
  }

  inked(pen, box(-10.0, counter.top, cooker_left + 10.0, 30.0, radius: 4.0), wood)
  inked(pen, "M660 1000h250v84q0 16 -16 16h-218q-16 0 -16 -16z", paper)
  fill(pen, "M690 1003h62v130h-62z", coral)
  line(pen, "M692 1108h58M692 1118h58", paper, 3.0)
}

fn cooker_face(pen: Pen) {
  inked(pen, box(0.0, 0.0, cooker_width, 14.0, radius: 4.0), "#4b4a63")
  for i in 0..5 { inked(pen, circle(45.0 + F64(i) * 50.0, 44.0, 11.0), coral) }

  inked(pen, box(22.0, 76.0, cooker_width - 44.0, 176.0, radius: 12.0), "#efe2c4")
  inked(pen, box(52.0, 122.0, cooker_width - 104.0, 100.0, radius: 12.0), "#4b4a63")
  line(pen, "M80 200l44 -56M108 200l22 -28", "#6d6c88", 7.0)
  line(pen, "M56 99H{cooker_width - 56.0}", ink, 7.0)
}

fn extractor(pen: Pen) {
  inked(pen, chimney_shape, steel)
  line(pen, "M{chimney.left + 20.0} 20V490", "#eef3f6", 9.0)
  line(pen, "M{chimney.left} 250H{chimney.right}", ink, 2.0)
  inked(pen, hood_shape, steel)
  for i in 0..8 {
    line(pen, "M{hood.left + 30.0 + F64(i) * 18.0} 530v20", "#8d99a6", 5.0)
  }

  fill(pen, circle(hood.right - 40.0, 540.0, 7.0), coral)
}

// The legs stand against the wall, behind the bottle's path, so they're drawn as background.
fn dining_table(pen: Pen) {
  for x in [table_top.left + 34.0, table_top.right - 56.0] {
    fill(pen, "M{x} {table_top.bottom}h22l-4 {floor - table_top.bottom}h-14z", "#9dbfba")
  }

  inked(pen, table_shape, paper)
  for i in 0..9 {
    fill(pen, box(table_top.left + 20.0 + F64(i) * 40.0, table_top.top + 2.0, 20.0, 20.0), coral)
  }
}

fn fridge_face(pen: Pen) {
  outline(pen, "M0 210H{fridge.width()}M0 630H{fridge.width()}")
  line(pen, "M20 26V186M20 236V606", "#fac0b1", 9.0)
  inked(pen, box(42.0, 100.0, 16.0, 84.0, radius: 8.0), steel)
  inked(pen, box(42.0, 240.0, 16.0, 130.0, radius: 8.0), steel)
  pen.rotate(0.06)
  fill(pen, box(140.0, 270.0, 130.0, 140.0), paper)
  fill(pen, circle(205.0, 274.0, 10.0), "#3f7f86")
  for i, word in ["milk", "lemons", "NEW MOP"] {
    label(pen, word, 205.0, 314.0 + F64(i) * 32.0, 19, "#6d6c88")
  }

  label(pen, "P", 150.0, 92.0, 46, "#ffe45e")
  label(pen, "O", 192.0, 104.0, 46, "#3f7f86")
  label(pen, "P", 234.0, 92.0, 46, paper)
}
