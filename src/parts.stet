// The parts of a design that can be selected, and the dials that adjust each one.
import ./axes { half_turn }
import ./battens { Height, Length, Tilt }
import ./cloth { Cloth, LeastWidth }
import ./design { Angle, Design }
import ./plan { Refusal }
import ./sail { Deepest, Distance, Hem }
import ./units

pub type Part = seams | corner(Size) | edge(Size) | batten(Size) | cloth

// Every part of a design, in the order that Tab visits them.
pub fn parts_of(drawn: Design) -> List<Part> {
  var all: List<Part> = [:seams]
  for index in 0..drawn.sail.corners.size { all.push(:corner(index)) }
  for index in 0..drawn.sail.corners.size { all.push(:edge(index)) }
  for index in 0..drawn.battens.size { all.push(:batten(index)) }
  all.push(:cloth)
  all
}

pub fn Part.title(self, drawn: Design) -> Text {
  match self {
    :seams => "First seam"
    :corner(index) => "Corner: {drawn.sail.corner_name(index)}"
    :edge(index) => "Edge: {drawn.sail.edge_name(index)}"
    :batten(index) => "Batten {index + 1}"
    :cloth => "Cloth"
  }
}

// One number in a design.
pub type Dial =
  | swing
  | slide
  | corner_x(Size)
  | corner_y(Size)
  | deepest(Size)
  | depth(Size)
  | hem(Size)
  | batten_length(Size)
  | batten_height(Size)
  | tilt(Size)
  | pocket_width(Size)
  | cloth_width
  | overlap
  | least_width

// In the order that the part's box shows them.
pub fn Part.dials(self) -> List<Dial> {
  match self {
    :seams => [:swing, :slide]
    :corner(i) => [:corner_x(i), :corner_y(i)]
    :edge(i) => [:deepest(i), :depth(i), :hem(i)]
    :batten(i) => [:batten_length(i), :batten_height(i), :tilt(i), :pocket_width(i)]
    :cloth => [:cloth_width, :overlap, :least_width]
  }
}

// The dial's name and its value.
pub fn Dial.reading(self, drawn: Design) -> (Text, Text) {
  corners = drawn.sail.corners
  match self {
    :swing => ("swing", units.degrees(drawn.first_seam.angle))
    :slide => ("slide", "{drawn.first_seam.offset} mm from tack")
    :corner_x(i) => ("aft", "{corners[i].x} mm")
    :corner_y(i) => ("up", "{corners[i].y} mm")
    :deepest(i) => ("deepest", "{corners[i].bow.deepest_at}% from {drawn.sail.corner_name(i)}")
    :depth(i) if corners[i].bow.depth < 0 => ("bow", "{-corners[i].bow.depth} mm hollow")
    :depth(i) => ("bow", "{corners[i].bow.depth} mm round")
    :hem(i) => ("hem", "{corners[i].hem} mm")
    :batten_length(i) => ("length", "{drawn.battens[i].length} mm")
    :batten_height(i) => ("height", "{units.percent(drawn.battens[i].height)} up leech")
    :tilt(i) => ("tilt", units.degrees(drawn.battens[i].tilt))
    :pocket_width(i) => ("pocket", "{drawn.battens[i].pocket_width} mm wide")
    :cloth_width => ("width", "{drawn.cloth.width} mm")
    :overlap => ("overlap", "{drawn.cloth.overlap} mm")
    :least_width => ("least", "{drawn.cloth.least_width} mm panel width")
  }
}

// How far one key turns a dial. `tenths` is for degrees and for percentages that have a decimal
// place, and `small` is for numbers that seldom reach 100.
pub table Step | millimeters: Int | tenths: Int | small: Int {
  fine         | 1                | 1           | 1
  medium       | 10               | 10          | 2
  coarse       | 100              | 50          | 5
}

// `sign` is 1 to turn it up, and -1 to turn it down. It fails at the end of the dial's range.
pub fn Dial.turn(self, edit drawn: Design, sign: Int, step: Step) {
  (length, tenths, small) = (sign * step.millimeters, sign * step.tenths, sign * step.small)
  edit corners = drawn.sail.corners
  edit slats = drawn.battens
  edit seam = drawn.first_seam
  match self {
    :swing => seam.angle = wrapped(seam.angle + tenths)
    :slide => seam.offset = in_range(Distance.of(seam.offset + length))
    :corner_x(i) => corners[i].x = in_range(Distance.of(corners[i].x + length))
    :corner_y(i) => corners[i].y = in_range(Distance.of(corners[i].y + length))
    :deepest(i) =>
      corners[i].bow.deepest_at = in_range(Deepest.of(corners[i].bow.deepest_at + small))
    :depth(i) => corners[i].bow.depth = in_range(Distance.of(corners[i].bow.depth + length))
    :hem(i) => corners[i].hem = in_range(Hem.of(corners[i].hem + length))
    :batten_length(i) => slats[i].length = in_range(Length.of(slats[i].length + length))
    :batten_height(i) => slats[i].height = in_range(Height.of(slats[i].height + tenths))
    :tilt(i) => slats[i].tilt = in_range(Tilt.of(slats[i].tilt + tenths))
    :pocket_width(i) => slats[i].pocket_width = in_range(Length.of(slats[i].pocket_width + small))
    :cloth_width =>
      drawn.cloth = resized(drawn.cloth, drawn.cloth.width + length, drawn.cloth.overlap)
    :overlap => drawn.cloth = resized(drawn.cloth, drawn.cloth.width, drawn.cloth.overlap + small)
    :least_width =>
      drawn.cloth.least_width = in_range(LeastWidth.of(drawn.cloth.least_width + length))
  }
}

// The same direction, as an angle of at most half a turn either way.
pub fn wrapped(angle: Int) -> Angle { half_turn - (half_turn - angle).floor_mod(2 * half_turn) }

fn in_range<T>(take value: T?) -> T { value else fail Refusal { reason: "it can't go that far" } }

fn resized(roll: Cloth, width: Int, overlap: Int) -> Cloth {
  (checked_width, checked_overlap) =
    (in_range(cloth.Width.of(width)), in_range(cloth.Overlap.of(overlap)))
  if 2 * overlap > width {
    fail Refusal { reason: "the overlap is more than half the cloth" }
  }

  Cloth { ..roll, width: checked_width, overlap: checked_overlap }
}
