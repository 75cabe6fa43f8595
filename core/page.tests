import splitmix

type Width = Int where 1 <= it <= 64

fn random_flips(edit seed: u64, cell_width: Width, width: Width) -> List<Flip> {
  List.filled_by(batch_size, _ => {
    at = Int(splitmix.next(edit seed) >> max(64 - cell_width, 8))
    Flip { at, bits: max(splitmix.next(edit seed) >> (64 - width), 1) }
  })
}

fn batch_of(flips: [Flip]) -> Batch {
  var full = Batch(sum: 0)
  for flip in flips { full.push(flip.at, key: 0, before: 0, after: flip.bits) }
  full
}

fn flips_in(page: Page, from: Int, to: Int) -> List<Flip> {
  var found = List<Flip>()
  var unpacked = [Flip { at: 0, bits: 0 }; batch_size]
  for number in max(from, page.first)..min(to, page.end) {
    if found.is_empty() or (number - page.first) % batch_size == 0 {
      expect page.read(number, edit unpacked) == number - (number - page.first) % batch_size
    }

    found.push(unpacked[(number - page.first) % batch_size])
  }

  found
}

test "changes of every width are read back" {
  var seed: u64 = 1, page = Page(max_batch_words)
  cell_width = each(1, 15, 16, 17, 32, 33, 48, 49, 56)
  for width in 1..=64 {
    flips = random_flips(edit seed, cell_width, width)
    page.clear()
    expect page.push(0, batch_of(flips))
    expect flips_in(page, 0, batch_size) == flips
  }
}

test "any range of a page is read back" (widths: [(Width, Width); 5], from: u16, size: u16) {
  var seed: u64 = 1, page = Page(4 * batch_size), all = List<Flip>()
  for (cell_width, width) in widths {
    flips = random_flips(edit seed, cell_width, width)
    if page.push(512 + all.size, batch_of(flips)) { all.append(flips) }
  }

  expect page.end == 512 + all.size and all.size >= 2 * batch_size
  (start, end) = (Int(from) % 2000, Int(from) % 2000 + Int(size) % 2000)
  expected = all[(start - 512).clamp(0, all.size)..(end - 512).clamp(0, all.size)]
  expect flips_in(page.trimmed(), start, end) == expected
}
