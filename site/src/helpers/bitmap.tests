// Pictures that tests can look at pixel by pixel.
import gzip
import test_tabs { TestColor }

// A row has three bytes for each pixel: red, green and blue.
pub data Bitmap { width: Int, rows: List<List<u8>> }

// Reads the kinds of PNG that Chromium writes, which have to be opaque.
pub fn read_png(png: [u8]) -> Bitmap {
  expect png[1..4] == "PNG".bytes and png[24] == 8 and png[25] is 2 | 6 and png[28] == 0
  width = number_at(png, 16)
  channels = if png[25] == 6 { 4 } else { 3 }
  var rows = List<List<u8>>(), above = List.filled(width * channels, u8(0))
  for line in image_data(png).chunks(1 + width * channels) {
    above = unfiltered(line[0], line[1..], above, channels)
    rows.push(if channels == 3 { above } else { without_alpha(above) })
  }

  Bitmap { width, rows }
}

fn number_at(png: [u8], at: Int) -> Int { Int(png.be32(at) else panic("the PNG is cut short")) }

fn image_data(png: [u8]) -> List<u8> {
  var packed = List<u8>(), at = 8
  while at < png.size {
    size = number_at(png, at)
    if png[at + 4..at + 8] == "IDAT".bytes { packed.extend(png[at + 8..at + 8 + size]) }
    at += size + 12
  }

  gzip.decompress(packed, format: :zlib) catch _ { panic("the PNG is damaged") }
}

// Each byte is stored as its difference from a guess, which is made from the pixels before it.
fn unfiltered(filter: u8, take row: List<u8>, above: [u8], channels: Int) -> List<u8> {
  for i in 0..row.size {
    (left, corner) = if i < channels {
      (0, 0)
    } else {
      (Int(row[i - channels]), Int(above[i - channels]))
    }

    up = Int(above[i])
    guess = match filter {
      0 => 0
      1 => left
      2 => up
      3 => (left + up) / 2
      else => paeth(left, up, corner)
    }

    row[i] = u8.wrap(guess + row[i])
  }

  row
}

fn paeth(left: Int, up: Int, corner: Int) -> Int {
  (from_left, from_up, from_corner) =
    ((up - corner).abs(), (left - corner).abs(), (left + up - 2 * corner).abs())
  if from_left <= from_up and from_left <= from_corner { return left }
  if from_up <= from_corner { up } else { corner }
}

fn without_alpha(row: [u8]) -> List<u8> {
  var colors = List<u8>()
  for pixel in row.chunks(4) {
    if pixel[3] != 255 { panic("the picture isn't opaque") }
    colors.extend(pixel[..3])
  }

  colors
}

pub fn Bitmap.color(self, x: Int, y: Int) -> TestColor {
  pixel = @rows[y][3 * x..]
  TestColor { r: pixel[0], g: pixel[1], b: pixel[2], a: 255 }
}

pub fn Bitmap.crop(self, x: Int, y: Int, width: Int, height: Int) -> Bitmap {
  Bitmap { width, rows: @rows[y..y + height].map(row => row[3 * x..3 * (x + width)]) }
}

// How many pixels differ, in any of their three bytes, by more than `leeway`.
pub fn pixels_differing(a: Bitmap, b: Bitmap, leeway: Int = 0) -> Int {
  expect (a.width, a.rows.size) == (b.width, b.rows.size)
  var count = 0
  for y, row in a.rows {
    other = b.rows[y]
    if row == other { continue }
    for at in 0..row.size by 3 {
      if [at, at + 1, at + 2].any(i => (Int(row[i]) - other[i]).abs() > leeway) { count += 1 }
    }
  }

  count
}

test "a PNG is read through each kind of filter" {
  lines: List<u8> = [
    0, 10, 20, 30, 40, 50, 60,
    1, 1, 2, 3, 255, 1, 1,
    2, 9, 8, 7, 20, 27, 1,
    3, 0, 5, 95, 1, 1, 1,
    4, 100, 0, 0, 0, 0, 0,
  ]
  packed = gzip.compress(lines, format: :zlib)
  var png = concat([" PNG    "])
  png.put_be32(13)
  png.extend("IHDR")
  png.extend([0, 0, 0, 2, 0, 0, 0, 5, 8, 2, 0, 0, 0, 0, 0, 0, 0])
  png.put_be32(u32(packed.size))
  picture = read_png(concat([png, "IDAT", packed, "    "]))
  expect picture.rows == [
    [10, 20, 30, 40, 50, 60],
    [1, 2, 3, 0, 3, 4],
    [10, 10, 10, 20, 30, 5],
    [5, 10, 100, 13, 21, 53],
    [105, 10, 100, 105, 21, 53],
  ]
  (left, right) = (picture.crop(0, 0, 1, 5), picture.crop(1, 0, 1, 5))
  expect [0, 1, 29, 30].map(leeway => pixels_differing(left, right, leeway: leeway)) == [5, 4, 3, 2]
}
