import ./days { days }
import ./design { bare_shop, copy_of }
import ./grid
import ./samples { corner_shop, made_nervous, random_shop, tile }

test "a shop comes back from its code, finished or not" (seed: u32, title: Text) {
  var shop = if seed % 5 == 0 { bare_shop() } else { random_shop(seed, 4, 3, 3) }
  shop.apply(:retitle(design.Title.of(title) else "Café 🍬 #1 & 100%"))
  shop.apply(:add_shopper)
  expect design_in(code_of(shop)) == shop
  shop.apply(:set_nervous(seed % shop.layout.visits.size, true))
  expect design_in(code_of(shop)) == shop
}

test "a code that's cut short anywhere is no shop" {
  code = code_of(each(corner_shop(), copy_of(days[11]), made_nervous(corner_shop(), [1])))
  for size in 0..code.size { expect design_in(code[..size]) is none }
}

test "a code with any one character changed is no shop" {
  code = code_of(each(corner_shop(), made_nervous(corner_shop(), [1])))
  for at in 0..code.size {
    for typo in ["A", "b", "7", "_", "="] {
      damaged = "{code[..at]}{typo}{code[at + 1..]}"
      expect damaged == code or design_in(damaged) is none
    }
  }
}

// These have a Design's fields, and none of its limits.
data LooseVisit { route: List<grid.Cell>, arrives: Int = 0, needs: Int = 1 }
data LooseLayout { tiles: List<Box<u8>>, visits: List<LooseVisit> }
data LooseDesign { title: Text, layout: LooseLayout }
LooseDesign is bytes.Bytes

// A list of boxes is written an item at a time, as a list of cases is.
fn tile_of(symbol: u8) -> Box<u8> { Box.of(symbol) }

test "a code that was made by hand has to keep to the editor's limits" {
  ada = LooseVisit { route: [tile(1, 2), tile(9, 6)] }
  layout = LooseLayout { tiles: List.filled(54, tile_of('.')), visits: [ada] }
  var shop = LooseDesign { title: "Forged", layout }
  flaw = each(0..=12)
  match flaw {
    1 => shop.title = ""
    2 => shop.title = "x".repeat(31)
    3 => shop.layout.tiles.push(tile_of('.'))
    4 => shop.layout.tiles[0] = tile_of('7')
    5 => shop.layout.tiles[..2].fill(tile_of('$'))
    6 => shop.layout.visits = List.filled(8, ada)
    7 => shop.layout.visits[0].arrives = -1
    8 => shop.layout.visits[0].arrives = 7
    9 => shop.layout.visits[0].needs = 0
    10 => shop.layout.visits[0].needs = 13
    11 => shop.layout.visits[0].route.push(tile(10, 6))
    12 => shop.layout.visits[0].route.push(tile(1, 0))
    else => {}
  }

  var data = bytes.encode(shop)
  data.put_be32(crc32(0, data))
  expect (design_in(codec.base64_url(data)) is none) == (flaw > 0)
}

// Links that have been shared, and stars that have been earned, depend on these.
test "Corner Shop's code and name never change" {
  expect code_of(corner_shop())
    == "gmwtPrZLQ29ybmVyIFNob3CC7gDcoaIDuRuDTASNAASpAout-LIAAQEBAgEDAQQBBQEGAQcBCAECA6kCi634sgABAQECAQMBBAEFAQYBBwEIAXg2GC4YLhgxGC4YIxguGDQYLhguGC4YLhguGC4YLhguGC4YLhguGC4YLhguGC4YLhguGC4YLhguGC4YLhguGC4YLhguGC4YLhguGC4YLhguGC4YLhguGC4YLhguGC4YLhguGC4YLhguGC4YLhgus9D6gA"
  expect name_of(corner_shop().layout)
    == "layout/gu4A3KGiA7kbg0wEjQAEqQKLrfiyAAEBAQIBAwEEAQUBBgEHAQgBAgOpAout-LIAAQEBAgEDAQQBBQEGAQcBCAF4NhguGC4YMRguGCMYLhg0GC4YLhguGC4YLhguGC4YLhguGC4YLhguGC4YLhguGC4YLhguGC4YLhguGC4YLhguGC4YLhguGC4YLhguGC4YLhguGC4YLhguGC4YLhguGC4YLhguGC4YLhguGC4YLg"
}

test "the code and name of Corner Shop with a nervous Bea never change" {
  shop = made_nervous(corner_shop(), [1])
  expect code_of(shop)
    == "gmwtPrZLQ29ybmVyIFNob3CC7gDcoaIEuRuDTAqJBI0ABACpAout-LIAAQEBAgEDAQQBBQEGAQcBCAECAwGpAout-LIAAQEBAgEDAQQBBQEGAQcBCAF4NhguGC4YMRguGCMYLhg0GC4YLhguGC4YLhguGC4YLhguGC4YLhguGC4YLhguGC4YLhguGC4YLhguGC4YLhguGC4YLhguGC4YLhguGC4YLhguGC4YLhguGC4YLhguGC4YLhguGC4YLhguGC4YLlk8fWk"
  expect name_of(shop.layout)
    == "layout/gu4A3KGiBLkbg0wKiQSNAAQAqQKLrfiyAAEBAQIBAwEEAQUBBgEHAQgBAgMBqQKLrfiyAAEBAQIBAwEEAQUBBgEHAQgBeDYYLhguGDEYLhgjGC4YNBguGC4YLhguGC4YLhguGC4YLhguGC4YLhguGC4YLhguGC4YLhguGC4YLhguGC4YLhguGC4YLhguGC4YLhguGC4YLhguGC4YLhguGC4YLhguGC4YLhguGC4YLhguGC4"
}

test "a shop has a name for each choice of who's nervous" {
  shops = [[], [0], [1], [0, 1]].map(shoppers => made_nervous(corner_shop(), shoppers))
  expect Set.of(shops.map(shop => name_of(shop.layout))).size == 4
}

expect days.all(day => not day.title.contains("/"))
