// Tells an STL file by its content, and reads and writes the binary form.
import ./grid { Point }
import ./mesh { Triangle, farthest }
import ./part_file { byte_order_mark }
import ./stl_text

pub type Problem = no_count | wrong_size(found: Int, expected: Int) | bad_coordinate(triangle: Int)

pub Problem is Shown {
  fn text(self) -> LogLine {
    match self {
      :no_count => "the binary mesh is cut short, before its first triangle"
      :wrong_size(found, expected) if found < expected =>
        "the binary mesh is cut short: it has {found} bytes, but its header calls for {expected}"
      :wrong_size(found, expected) =>
        "the binary mesh is malformed: it has {found} bytes, but its header calls for {expected}"
      :bad_coordinate(triangle) =>
        "triangle {triangle}: a coordinate isn't a number from -100,000 to 100,000"
    }
  }
}

// A title is followed by a count of records. Each has a normal, three corners and two spare bytes.
const title_size = 80
const header_size = title_size + 4
const point_size = 12
const record_size = 4 * point_size + 2

fn size_called_for(bytes: [u8]) -> Int? {
  header_size + record_size * Int(try bytes.le32(title_size))
}

// Returns the file's triangles, or none if it isn't an STL.
pub fn parse(bytes: [u8]) -> List<Triangle>? {
  // A binary title may begin with anything, even `solid`. Text would spell a count of 150 million.
  expected = size_called_for(bytes)
  if expected == bytes.size { return parse_binary(bytes) }
  if part_file.begins_with_row(bytes) { return none }
  if bytes.first_items(header_size).has(0) {
    fail Problem.wrong_size(bytes.size, expected else fail Problem.no_count)
  }

  text = bytes.strip_prefix(byte_order_mark) else bytes
  if not text.trim_start().first_items("solid".size).equals_no_case_ascii("solid") { return none }
  stl_text.parse(text)
}

// The product is exact, since an F64 has room for an F32's digits and a million's.
fn millionths(number: F32) -> Int? { (F64(number) * 1e6).round().to_int(-farthest, farthest) }

fn coordinate_at(record: [u8], at: Int) -> Int? {
  millionths(F32.from_bits(record.le32(at) else panic("a record is whole")))
}

fn point_at(record: [u8], at: Int) -> Point? {
  Point(
    try coordinate_at(record, at),
    try coordinate_at(record, at + 4),
    try coordinate_at(record, at + 8),
  )
}

fn triangle_in(record: [u8]) -> Triangle? {
  [
    try point_at(record, point_size),
    try point_at(record, 2 * point_size),
    try point_at(record, 3 * point_size),
  ]
}

fn parse_binary(bytes: [u8]) -> List<Triangle> {
  var triangles = List<Triangle>()
  for record in bytes[header_size..].chunks(record_size) {
    triangle = triangle_in(record) else fail Problem.bad_coordinate(triangles.size + 1)
    triangles.push(triangle)
  }

  triangles
}

pub type Vector = [F32; 3]
pub data Facet { normal: Vector, corners: [Vector; 3] }

// Writes the binary form, with the facets that `fill` adds.
pub fn format(fill: fn(fn(Facet))) -> List<u8> {
  var bytes = copy "Thick and Thin Walls".pad_end(header_size).bytes
  fill(facet => {
    for vector in [facet.normal, facet.corners[0], facet.corners[1], facet.corners[2]] {
      for number in vector { bytes.put_le32(number.bits()) }
    }

    bytes.put_le16(0)
  })

  count = u32((bytes.size - header_size) / record_size)
  for at, byte in count.le_bytes() { bytes[title_size + at] = byte }
  bytes
}
