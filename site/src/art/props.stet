// The clutter on the shelves. Each prop is drawn from its top left corner, to fill its bounds.
// Where it's solid is a rule of the game, so that's in rules/kitchen.stet.
import ../rules/geometry { Point, point }
import ../rules/kitchen { Prop }
import ./sketch {
  Pen, at, box, circle, coral, dot, fill, ink, inked, label, line, outline, oval, paper, steel,
}

const teal = "#4f979b"
const mustard = "#e9b949"

// A prop's outer edge, which is drawn again over the stains. Each is just above its prop's drawing,
// and test/outlines.py checks that the two agree.
data Edge { silhouette: Text, handle: Handle? = none }

// A handle is a thick line of ink. `showing` is the part of it that isn't behind the prop.
data Handle { showing: Text, width: F64 }

pub fn draw(pen: Pen) {
  for prop in Prop.all { at(pen, corner_of(prop), () => draw_one(pen, prop)) }
}

fn draw_one(pen: Pen, prop: Prop) {
  match prop {
    :toaster => toaster(pen)
    :jam => jam(pen)
    :books => books(pen)
    :cereal => cereal(pen)
    :cactus => cactus(pen)
    :pot => pot(pen)
    :tins => tins(pen)
    :teapot => teapot(pen)
    :cake => cake(pen)
    :radio => radio(pen)
    :cat => cat(pen)
  }
}

pub fn draw_outlines(pen: Pen) {
  for prop in Prop.all {
    edge = edge_of(prop)
    at(pen, corner_of(prop), () => {
      outline(pen, edge.silhouette)
      if edge.handle is some(handle) { line(pen, handle.showing, ink, handle.width) }
    })
  }
}

table edge_of(prop: Prop) -> Edge {
  :toaster => toaster_edge
  :jam     => jam_edge
  :books   => books_edge
  :cereal  => cereal_edge
  :cactus  => cactus_edge
  :pot     => pot_edge
  :tins    => tins_edge
  :teapot  => teapot_edge
  :cake    => cake_edge
  :radio   => radio_edge
  :cat     => cat_edge
}

fn corner_of(prop: Prop) -> Point { point(prop.bounds.left, prop.bounds.top) }

const toaster_edge = Edge {
  silhouette: "M0 85V38Q0 14 26 14H30V10q0 -10 10 -10H94q10 0 10 10V14H109Q135 14 135 38V85z",
}

fn toaster(pen: Pen) {
  inked(pen, box(30.0, 0.0, 74.0, 30.0, radius: 10.0), "#e8c088")
  inked(pen, "M0 85V38Q0 14 26 14H109Q135 14 135 38V85z", coral)
  line(pen, "M16 68V42Q16 30 30 29", "#fac0b1", 6.0)
  inked(pen, circle(104.0, 58.0, 9.0), paper)
}

const jam_edge = Edge {
  silhouette: "M3 14.9V4q0 -4 4 -4H55q4 0 4 4V14.9q3 3 3 7.1V70q0 10 -10 10H10Q0 80 0 70V22"
    + "q0 -4.1 3 -7.1z",
}

fn jam(pen: Pen) {
  inked(pen, box(0.0, 12.0, 62.0, 68.0, radius: 10.0), "#a8385a")
  inked(pen, box(3.0, 0.0, 56.0, 15.0, radius: 4.0), paper)
  fill(pen, box(8.0, 34.0, 46.0, 26.0, radius: 4.0), paper)
  label(pen, "JAM", 31.0, 48.0, 16, "#a8385a")
}

const books_edge = Edge {
  silhouette: "M0 125V3q0 -3 3 -3H27q3 0 3 3V14H60V7q0 -3 3 -3H87q3 0 3 3V10H117q3 0 3 3V125z",
}

fn books(pen: Pen) {
  for i, (top, color) in [(0.0, teal), (14.0, coral), (4.0, mustard), (10.0, "#7d6fa8")] {
    x = F64(i) * 30.0
    inked(pen, box(x, top, 30.0, 125.0 - top, radius: 3.0), color)
    line(pen, "M{x + 8.0} {top + 18.0}h14m-14 9h14M{x + 8.0} 108h14", paper, 3.0)
  }
}

const cereal_box = box(0.0, 0.0, 95.0, 135.0, radius: 3.0)
const cereal_edge = Edge { silhouette: cereal_box }

fn cereal(pen: Pen) {
  inked(pen, cereal_box, mustard)
  label(pen, "OATS", 47.5, 30.0, 24, "#a8385a")
  for i in 0..5 {
    line(pen, circle(24.0 + F64(i) * 12.0, 78.0 - F64(i % 2) * 8.0, 5.0), "#b9772f", 4.0)
  }

  fill(pen, "M14 84h67a33.5 32 0 0 1 -67 0z", paper)
}

const left_arm = "V50Q1 50 1 34V22a6 6 0 0 1 12 0v10q0 5 5 5"
const right_arm = "V28q5 0 5 -5V15a6 6 0 0 1 12 0V26Q55 41 38 41"
const cactus_top = "{left_arm}V11a10 10 0 0 1 20 0{right_arm}"

const cactus_edge = Edge {
  silhouette: "M18 62{cactus_top}V62H52q3 0 3 3v7q0 3 -3 3H50.1L45 105H10L4.9 75H3q-3 0 -3 -3v-7"
    + "q0 -3 3 -3z",
}

fn cactus(pen: Pen) {
  inked(pen, "M18 66{cactus_top}V66z", "#6fb577")
  inked(pen, "M4 70h47l-6 35h-35z", "#d9805a")
  inked(pen, box(0.0, 62.0, 55.0, 13.0, radius: 3.0), "#e6946d")
}

const pot_handles = Handle { showing: "M2 26h5M133 26h5", width: 9.0 }

const pot_edge = Edge {
  silhouette: "M10 11H9a5 5.5 0 0 1 0 -11H131a5 5.5 0 0 1 0 11H130V70q0 15 -15 15H25Q10 85 10 70z",
  handle: pot_handles,
}

fn pot(pen: Pen) {
  line(pen, "M2 26h136", ink, pot_handles.width)
  inked(pen, "M10 6h120v64q0 15 -15 15h-90q-15 0 -15 -15z", "#d8574f")
  inked(pen, box(4.0, 0.0, 132.0, 11.0, radius: 5.0), "#e8776c")
  for i in 0..5 {
    fill(pen, circle(30.0 + F64(i) * 20.0, 40.0 + F64(i % 2) * 18.0, 5.0), paper)
  }
}

const tins_edge = Edge { silhouette: "M4 0H56q4 0 4 4V106q0 4 -4 4H4q-4 0 -4 -4V4q0 -4 4 -4z" }

fn tins(pen: Pen) {
  for (y, color, word) in [(0.0, "#6fb577", "PEAS"), (55.0, coral, "SOUP")] {
    inked(pen, box(0.0, y, 60.0, 55.0, radius: 4.0), steel)
    fill(pen, box(2.0, y + 10.0, 56.0, 35.0), color)
    label(pen, word, 30.0, y + 28.0, 15, paper)
  }
}

const teapot_handle = Handle {
  showing: "M76.4 25.3Q91.4 25.2 88 42Q85.9 51.8 77.9 55.7",
  width: 7.0,
}

const teapot_edge = Edge {
  silhouette: "M28 75Q19.3 66.9 16.8 56.1Q4.7 46.7 0 20h10Q12.6 30.3 17.6 34Q23.4 13.5 43.8 12.1"
    + "a6 6 0 1 1 6.4 0Q74.2 13.8 78 42Q80 62 66 75z",
  handle: teapot_handle,
}

fn teapot(pen: Pen) {
  line(pen, "M70 26q22 -4 18 16q-3 14 -18 16", ink, teapot_handle.width)
  inked(pen, "M24 60Q6 54 0 20h10Q14 36 24 36z", "#6c8fd0")
  inked(pen, circle(47.0, 7.0, 6.0), paper)
  inked(pen, "M28 75Q14 62 16 42Q20 12 47 12Q74 12 78 42Q80 62 66 75z", "#6c8fd0")
  line(pen, "M26 26H68M22 48q6 -8 12 0t12 0t12 0t12 0", paper, 3.0)
}

const cherry = "a6 6 0 1 1 6.6 0"

const cake_edge = Edge {
  silhouette: "M9.4 67Q6 65 6 61V19q0 -7 7 -7H20.7{cherry}H46.7{cherry}H72.7{cherry}H87q7 0 7 7V61"
    + "q0 4 -3.4 6H96a4 4 0 0 1 0 8H4a4 4 0 0 1 0 -8z",
}

fn cake(pen: Pen) {
  inked(pen, box(6.0, 12.0, 88.0, 56.0, radius: 7.0), "#e8c088")
  line(pen, "M9 49H91", "#a8385a", 6.0)
  inked(
    pen,
    "M6 30V19q0 -7 7 -7h74q7 0 7 7v11q-11 12 -22 0q-11 12 -22 0q-11 12 -22 0q-11 12 -22 0z",
    paper,
  )
  for x in [24.0, 50.0, 76.0] { inked(pen, circle(x, 7.0, 6.0), "#d8574f") }
  inked(pen, box(0.0, 67.0, 100.0, 8.0, radius: 4.0), steel)
}

const radio_case = box(0.0, 0.0, 102.0, 70.0, radius: 14.0)
const radio_edge = Edge { silhouette: radio_case }

fn radio(pen: Pen) {
  inked(pen, radio_case, teal)
  inked(pen, circle(34.0, 36.0, 22.0), "#efe2c4")
  line(pen, "M22 27h24M18 36h32M22 45h24", "#b9a67c", 3.0)
  inked(pen, box(66.0, 14.0, 26.0, 14.0, radius: 3.0), paper)
  inked(pen, circle(79.0, 48.0, 8.0), mustard)
}

const cat_edge = Edge {
  silhouette: "M85.3 110.2L84 105H12Q7.2 78 14.6 60Q2 53.4 2 36L4 0L24 14H46L66 0L68 36.7"
    + "Q100 42.1 100 84q0 11.3 -4.6 16.5Q110.5 125 94.2 162.6Q89.8 174.4 98.3 180.8"
    + "a6.75 6.75 0 0 1 -8.6 10.4Q74.2 177.6 81.7 157.5Q95 125.2 85.3 110.2",
}

fn cat(pen: Pen) {
  fur = "#57556e"
  line(pen, "M84 98q22 20 4 62q-6 16 6 26", ink, 17.0)
  line(pen, "M84 98q22 20 4 62q-6 16 6 26", fur, 10.0)
  inked(pen, "M12 105Q4 60 30 40Q100 22 100 84Q100 105 84 105z", fur)
  inked(pen, "M2 36L4 0L24 14H46L66 0L68 36Q68 64 35 64Q2 64 2 36z", fur)
  fill(pen, "M31 45h8l-4 5zM9 9l9 7l-9 5zM61 9l-9 7l9 5z", "#f5a08c")
  line(pen, "M20 49l-22 -1M20 53l-20 6M50 49l22 -1M50 53l20 6", paper, 1.2)
  for x in [26.0, 48.0] { inked(pen, oval(x, 99.0, 11.0, 6.0), paper) }
}

// The cat watches the bottle, and its pupils widen as that comes near. So its eyes are drawn in
// every frame.
pub fn draw_cat_eyes(pen: Pen, watched: Point) {
  for across in [21.0, 49.0] {
    eye = corner_of(:cat) + point(across, 34.0)
    pupil = eye + (watched - eye).normalize_or_zero() * 3.0
    alarm = (1.0 - (watched - eye).length() / 600.0).clamp(0.0, 1.0)
    dot(pen, eye, 8.5, "#e9f07a")
    fill(pen, oval(pupil.x, pupil.y, 2.0 + alarm * 3.5, 5.5), ink)
  }
}
