// A shop as one word, which is how it's kept and what a link holds.
import bytes { Bytes }
import codec
import crc { crc32 }
import ./design { Arrival, Design, Layout, Need, Square, Tiles, Title }

const checksum_size = 4

// These are a shop as it was written before anyone could be nervous. Stars and games are kept under
// those bytes, so a shop is still written that way whenever that loses nothing.
data PlainVisit { route: List<Square>, arrives: Arrival, needs: Need }
data PlainLayout is Bytes { tiles: Tiles, visits: List<PlainVisit> }
data PlainDesign is Bytes { title: Title, layout: PlainLayout }

fn plain(layout: Layout) -> PlainLayout {
  visits = layout.visits.map(her => PlainVisit {
    route: her.route,
    arrives: her.arrives,
    needs: her.needs,
  })

  PlainLayout { tiles: layout.tiles, visits }
}

fn layout_bytes(layout: Layout) -> List<u8> {
  data = bytes.encode(plain(layout))
  if bytes.try_decode<Layout>(data) == layout { data } else { bytes.encode(layout) }
}

fn design_bytes(design: Design) -> List<u8> {
  data = bytes.encode(PlainDesign { title: design.title, layout: plain(design.layout) })
  if bytes.try_decode<Design>(data) == design { data } else { bytes.encode(design) }
}

// The checksum keeps a damaged word from being read as another shop.
pub fn code_of(design: Design) -> Text {
  var data = design_bytes(design)
  data.put_be32(crc32(0, data))
  codec.base64_url(data)
}

pub fn design_in(code: Str) -> Design? {
  data = try codec.from_base64_exact(code, codec.base64_url_safe)
  if data.size < checksum_size { return none }
  end = data.size - checksum_size
  if data.be32(end) != crc32(0, data[..end]) { return none }
  bytes.try_decode<Design>(data[..end])
}

// What a shop's stars and its game are kept under. A day's are under its title, which has no slash.
pub fn name_of(layout: Layout) -> Text { "layout/{codec.base64_url(layout_bytes(layout))}" }

// A link brings exactly the shop that was shared.
pub proof fn a_code_reads_back(design: Design) { claim design_in(code_of(design)) == design }

// A shop never has another's stars or game.
pub proof fn names_differ(a: Layout, b: Layout) {
  claim if name_of(a) == name_of(b) { a == b }

  // The bytes read back, so two layouts can't be written alike.
  prove bytes.try_decode<Layout>(layout_bytes(a)) == a
}
