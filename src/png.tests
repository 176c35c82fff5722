fn plain_adler(bytes: [u8]) -> u32 {
  var low = 1, high = 0
  for byte in bytes {
    low = (low + byte) % 65_521
    high = (high + low) % 65_521
  }

  u32(high * 65_536 + low)
}

fn adler_of(bytes: [u8]) -> u32 {
  var adler = Adler {}
  for block in bytes.chunks(max_block) { adler.join(Adler.of(block)) }
  adler.checksum()
}

test "Adler-32 agrees with its definition" (bytes: List<u8>) {
  expect adler_of(bytes) == plain_adler(bytes)
}

test "Adler-32 doesn't overflow" {
  expect adler_of("Wikipedia") == 0x11e6_0398
  bright = List.filled(140_000, u8(255))
  expect adler_of(bright) == plain_adler(bright)
}

// Returns a file's rows as they're stored, after checking every size and checksum.
fn stored_rows(file: [u8]) -> List<u8> {
  var at = 8, stream = List<u8>()
  while at < file.size {
    size = Int(file.load_be32(at))
    chunk = file[at + 4..at + 8 + size]
    expect file.load_be32(at + 8 + size) == crc.crc32(0, chunk)
    if chunk.starts_with("IDAT") { stream.extend(chunk[4..]) }
    at += 12 + size
  }

  var rows = List<u8>(), is_last = false
  at = 2
  while not is_last {
    is_last = stream[at] == 1
    size = Int(stream.load_le16(at + 1))
    expect Int(stream.load_le16(at + 3)) == 65_535 - size
    rows.extend(stream[at + 5..at + 5 + size])
    at += 5 + size
  }

  expect stream[at..] == plain_adler(rows).be_bytes()[..]
  rows
}

test "pixels read back, across batches and blocks" {
  (width, rows, band_rows) = each((1, 1, 9), (3, 5, 2), (70_000, 2, 1), (65_534, 4, 4))
  layout = Layout(width, rows, band_rows, [Color { red: 1, green: 2, blue: 3 }; 256])
  var file = copy layout.head, encoder = Encoder(), checksums = List<Adler>()
  file.grow_to(layout.tail_place(), 0)
  for band in reverse 0..rows.ceil_div(band_rows) {
    encoder.start(layout, band * band_rows)
    for y in band * band_rows..min((band + 1) * band_rows, rows) {
      line = List.filled_by(width + 1, x => if x == 0 { 0 } else { u8.wrap(7 * y + x - 1) })
      encoder.add(line, (at, bytes) => file[at..][..bytes.size].copy_from(bytes))
    }

    checksums.insert(0, encoder.adler)
  }

  file.extend(tail(checksums))
  expect file.be32(16) == u32(width) and file.be32(20) == u32(rows)
  expect stored_rows(file) == List.filled_by(rows * (width + 1), at => {
    (x, y) = (at % (width + 1), at / (width + 1))
    if x == 0 { 0 } else { u8.wrap(7 * y + x - 1) }
  })
}
