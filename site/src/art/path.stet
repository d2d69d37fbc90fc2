// Reads and writes SVG path data, such as "M4 12h16".
import scan
import ./arc { Arc }
import ./geometry { Outline, Point, Segment }
import ./unreadable { Unreadable }

const separators = ascii_set(", \t\r\n")
const digits = ascii_set("0123456789")
const commands = ascii_set("MmLlHhVvCcSsQqTtAaZz")

type Reader {
  scanner: scan.Scanner,
  outlines: List<Outline> = [],
  at: Point = Point(0.0, 0.0),
  // The last control point of the previous curve, which a smooth curve of that kind mirrors.
  cubic_control: Point? = none,
  quadratic_control: Point? = none,
}

pub fn parse(text: Str) -> List<Outline> {
  var reader = Reader { scanner: scan.new(text) }
  var command: u8? = none
  while reader.peek() is some(next) {
    if commands.has(next) {
      command = next
      _ = reader.scanner.next()
    }

    letter = command else fail reader.expected("a command such as M")
    reader.follow(letter)
    command = repeated(letter)
  }

  reader.outlines.filter(outline => outline.is_closed or not outline.segments.is_empty())
}

// Reads a list of numbers, as in a viewBox.
pub fn numbers(text: Str) -> List<F64> {
  var reader = Reader { scanner: scan.new(text) }, found = List<F64>()
  while reader.peek() is not none { found.push(reader.number()) }
  found
}

// The command that's meant when more numbers follow with no letter.
table repeated(command: u8) -> u8? {
  'M'        => 'L'
  'm'        => 'l'
  'Z' or 'z' => none
  else       => command
}

fn Reader.follow(edit self, command: u8) {
  origin = if command is 'a'..='z' { @at } else { Point(0.0, 0.0) }
  smooth_cubic = mirrored(@cubic_control.take(), @at)
  smooth_quadratic = mirrored(@quadratic_control.take(), @at)
  match command {
    'M' | 'm' => @move_to(@point(origin))
    'L' | 'l' => @add(:line(@point(origin)))
    'H' | 'h' => @add(:line(Point(origin.x + @number(), @at.y)))
    'V' | 'v' => @add(:line(Point(@at.x, origin.y + @number())))
    'C' | 'c' => @add_cubic(@point(origin), @point(origin), @point(origin))
    'S' | 's' => @add_cubic(smooth_cubic, @point(origin), @point(origin))
    'Q' | 'q' => @add_quadratic(@point(origin), @point(origin))
    'T' | 't' => @add_quadratic(smooth_quadratic, @point(origin))
    'A' | 'a' => @add_arc(origin)
    else => @close()
  }
}

fn mirrored(control: Point?, pivot: Point) -> Point { pivot.times(2.0).minus(control else pivot) }

fn Reader.move_to(edit self, start: Point) {
  @outlines.push(Outline { start })
  @at = start
}

fn Reader.add(edit self, segment: Segment) {
  last = @outlines.last() else fail Unreadable { reason: "A path has to begin with M." }
  if last.is_closed { @move_to(@at) }
  @outlines[@outlines.size - 1].segments.push(segment)
  @at = segment.end()
}

fn Reader.add_cubic(edit self, first: Point, second: Point, end: Point) {
  @add(:curve(first, second, end))
  @cubic_control = second
}

fn Reader.add_quadratic(edit self, control: Point, end: Point) {
  pull = control.times(2.0 / 3.0)
  @add(:curve(@at.times(1.0 / 3.0).plus(pull), end.times(1.0 / 3.0).plus(pull), end))
  @quadratic_control = control
}

fn Reader.add_arc(edit self, origin: Point) {
  described = Arc {
    radii: @point(Point(0.0, 0.0)),
    tilt: @number(),
    is_large: @flag(),
    is_clockwise: @flag(),
    end: @point(origin),
  }

  for segment in described.segments_from(@at) { @add(segment) }
  @at = described.end
}

fn Reader.close(edit self) {
  if edit @outlines.last() is some(outline) {
    outline.is_closed = true
    @at = outline.start
  }
}

fn Reader.peek(edit self) -> u8? {
  @scanner.skip_while(separators)
  @scanner.peek_byte()
}

fn Reader.point(edit self, origin: Point) -> Point { origin.plus(Point(@number(), @number())) }

// Numbers may run together, as in "1.5.5-2", which is three of them.
fn Reader.number(edit self) -> F64 {
  @scanner.skip_while(separators)
  start = @scanner.offset()
  @skip_integer()
  if @scanner.eat(".") { @scanner.skip_while(digits) }
  if @scanner.eat("e") or @scanner.eat("E") { @skip_integer() }
  number = @scanner.text_since(start).to_float() else fail @expected("a number")
  if not number.is_finite() { fail @expected("a smaller number") }
  number
}

fn Reader.skip_integer(edit self) {
  _ = @scanner.eat("-") or @scanner.eat("+")
  @scanner.skip_while(digits)
}

// A flag is one digit, and needs no separator after it.
fn Reader.flag(edit self) -> Bool {
  @scanner.skip_while(separators)
  if @scanner.eat("1") { return true }
  if @scanner.eat("0") { return false }
  fail @expected("0 or 1")
}

fn Reader.expected(self, wanted: Str) -> Unreadable {
  if @scanner.is_at_end() {
    return Unreadable { reason: "The shape ends where {wanted} should be." }
  }

  Unreadable { reason: "Expected {wanted} at “{@scanner.rest.first_bytes(12)}”." }
}

pub fn write(outlines: [Outline]) -> Text {
  var text = ""
  for outline in outlines {
    text.add("M{written(outline.start)}")
    for segment in outline.segments {
      text.add(match segment {
        :line(end) => "L{written(end)}"
        :curve(first, second, end) => "C{written(first)} {written(second)} {written(end)}"
      })
    }

    if outline.is_closed { text.add("Z") }
  }

  text
}

// Adding zero turns -0 into 0.
pub fn write_number(number: F64) -> Text {
  text = "{number.round_to(2) + 0.0}"
  text.strip_suffix(".0") else text
}

fn written(point: Point) -> Text { "{write_number(point.x)} {write_number(point.y)}" }
