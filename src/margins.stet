// Adds the compounds that nearly formed to the answers of `find`, as in ` # Nd2Fe14B 0.001765`.
//
// A recipe's products say which triangle, edge or corner it's in, and which elements it has. So its
// margins depend on those alone, and are worked out from the finished answer.
import ./decimals { Number }
import ./floors { Floors, Member }
import ./graph { Graph }
import ./index_file
import ./landscape { Landscape }
import ./sums { Quotient }

pub type Margins { land: Landscape, limit: Quotient, floors: Floors }

// The search graph is the map's. Only speed depends on where it leads.
pub fn Margins.new(take land: Landscape, search_graph: Graph, limit: Number) -> Margins {
  proved require search_graph.is_sound(graph.most_triangles)

  height = land.as_height(limit)
  members = land.sites.map(site => Member { formula: site.formula, energy: site.energy.low() })
  floors = Floors(members, formula => {
    land.ceiling(
      search_graph.search(graph.spot_of(formula), line => line.side(formula) > 0),
      height,
    )
  })

  Margins { land, limit: height, floors }
}

// Returns what follows an answer that has these products.
fn Margins.note_for(self, products: [Size]) -> Text {
  var found = @near(products)
  found.sort_with((first, second) => {
    order = first.margin.compare(second.margin)
    order < 0 or (order == 0 and @land.sites[first.site].name < @land.sites[second.site].name)
  })

  var note = if found.is_empty() { "" } else { " #" }
  for Near { site, margin } in found { note.add(" {@land.sites[site].name} {margin.text()}") }
  note
}

data Near { site: Size, margin: Quotient }

fn Margins.near(self, products: [Size]) -> List<Near> {
  touching = @land.triangles_with(products)
  elements = @land.elements_of(products)
  var found = List<Near>()
  for site in @floors.candidates(
    elements,
    touching.map(triangle => @land.ceiling(triangle, @limit)),
  ) {
    if products.has(site) or not elements.has_all(@land.sites[site].formula.elements()) { continue }
    if @land.margin(site, touching, @limit) is some(margin) { found.push(Near { site, margin }) }
  }

  found
}

// The notes that have been worked out, by their products.
pub type Notes { by_products: Map<List<Size>, Text> = Map(), bytes: Int = 0 }

pub fn Notes.new() -> Notes { Notes {} }

// With a wide limit, the notes for a large map wouldn't all fit in memory.
const usual_room = 256 << 20

// Nor would the lines for one block of recipes.
const piece_size = 256 << 10

// Passes the answers to `print` in pieces, each with its note.
pub fn Margins.annotate<E>(
  self,
  answers: [u8],
  edit notes: Notes,
  print: fn([u8]) fails E,
  room: Size = usual_room,
) fails E | index_file.BadIndex {
  var out = List<u8>()
  for answer in answers.lines() {
    out.extend(answer)
    products = @land.products_in(answer)
    if notes.by_products.get(products) is some(note) {
      out.extend(note)
    } else if not products.is_empty() {
      note = @note_for(products)
      out.extend(note)
      if notes.bytes > room { notes = Notes() }
      notes.bytes += note.size
      notes.by_products[products] = note
    }

    out.push('\n')
    if out.size >= piece_size {
      print(out)
      out.clear()
    }
  }

  print(out)
}
