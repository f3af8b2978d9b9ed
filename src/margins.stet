// Adds the compounds that nearly formed to the answers of `find`, as in ` # Nd2Fe14B 0.001765`.
//
// A recipe's products say which triangle, edge or corner it's in, and which elements it has. So its
// margins depend on those alone, and are worked out from the finished answer.
import ./decimals { Number }
import ./floors { Floors, Member }
import ./graph { Graph }
import ./index_file
import ./landscape { Landscape }
import ./sums { Quotient, Ratio, in_grains }

pub type Margins { pub readonly land: Landscape, pub readonly limit: Quotient, floors: Floors }
  claim @limit.sum.places == @land.places and @floors.members.size == @land.sites.size
  claim every position, site in @land.sites { site.is_member(@floors.members[position]) }

// The search graph is the map's. Only speed depends on where it leads.
pub fn Margins.new(take land: Landscape, search_graph: Graph, limit: Number) -> Margins {
  proved require search_graph.is_sound(graph.most_triangles)
  claim identical(result.land, old land)
    and result.limit.value() == Ratio { top: in_grains(limit), bottom: 1 }

  height = land.as_height(limit)
  members = land.sites.map(site => Member { formula: site.formula, energy: site.energy.low() })
  floors = Floors(members, formula => {
    land.ceiling(
      search_graph.search(graph.spot_of(formula), line => line.side(formula) > 0),
      height,
    )
  })

  Margins { land, limit: height, floors }
}

spec fn is_note(text: [u8]) -> Bool { text.size == 0 or text.starts_with(" # ") }

// Returns what follows an answer that has these products.
fn Margins.note_for(self, products: [Size]) -> Text {
  claim if succeeds { is_note(result) }

  var found = @near(products)
  found.sort_with((first, second) => {
    order = first.margin.compare(second.margin)
    order < 0 or (order == 0 and @land.sites[first.site].name < @land.sites[second.site].name)
  })

  terms = found.map(near => "{@land.sites[near.site].name} {near.margin.text()}")
  if terms.is_empty() { "" } else { " # {terms.join(" ")}" }
}

data Near { site: Size, margin: Quotient }

// Whether the site belongs after an answer that has these products.
spec fn is_near(land: Landscape, site: Int, products: [Size], limit: Ratio) -> Bool {
  formula = land.sites.get(site)?.formula else return false
  not products.has(site)
    and (formula.a == 0
      or any product in products { land.sites.get(product) is some(own) and own.formula.a > 0 })
    and (formula.b == 0
      or any product in products { land.sites.get(product) is some(own) and own.formula.b > 0 })
    and (formula.c == 0
      or any product in products { land.sites.get(product) is some(own) and own.formula.c > 0 })
    and every at in 0..land.triangles.size {
      if land.touches(at, products) { land.height(at, site).is_at_most(limit) }
    }
}

spec fn is_margin(land: Landscape, site: Int, products: [Size], margin: Ratio) -> Bool {
  opaque

  margin.top >= 0
    and (any at in 0..land.triangles.size {
      land.touches(at, products) and margin == land.height(at, site)
    })
    and every at in 0..land.triangles.size {
      if land.touches(at, products) { land.height(at, site).is_at_most(margin) }
    }
}

fn Margins.near(self, products: [Size]) -> List<Near> {
  claim if succeeds {
    every site in 0..@land.sites.size {
      result.count(near => near.site == site) == Int(is_near(@land, site, products, @limit.value()))
    }
  }

  claim if succeeds {
    every near in result { is_margin(@land, near.site, products, near.margin.value()) }
  }

  touching = @land.triangles_with(products)
  elements = @land.elements_of(products)
  ceilings = touching.map(triangle => @land.ceiling(triangle, @limit))
  candidates = @floors.candidates(elements, ceilings)
  prove every site in 0..@land.sites.size {
    if is_near(@land, site, products, @limit.value()) {
      @floors.members[site].is_wanted(elements, ceilings)
    }
  } by {
    prove every k in 0..touching.size {
      @land.is_ceiling(ceilings[k], touching[k], @limit.value())
        and not @floors.members[site].is_above(ceilings[k])
    }
  }

  var found = List<Near>()
  for done, site in candidates {
    invariant every near in found { is_margin(@land, near.site, products, near.margin.value()) }
    invariant every each in 0..@land.sites.size {
      found.count(near => near.site == each)
        == Int(candidates[..done].has(each) and is_near(@land, each, products, @limit.value()))
    }

    if products.has(site) or not elements.has_all(@land.sites[site].formula.elements()) { continue }
    if @land.margin(site, touching, @limit) is some(margin) { found.push(Near { site, margin }) }
  }

  found
}

// The notes that have been worked out, by their products.
pub type Notes { by_products: Map<List<Size>, Text> = Map(), bytes: Int = 0 }
  claim every _, note in @by_products { is_note(note) }

pub fn Notes.new() -> Notes { Notes {} }

// With a wide limit, the notes for a large map wouldn't all fit in memory.
const usual_room = 256 << 20

// Nor would the lines for one block of recipes.
const piece_size = 256 << 10

// Passes the answers to `print` in pieces, each with its note.
pub fn Margins.annotate<E>(
  self,
  answers: [u8],
  edit notes: Notes,
  print: fn([u8]) fails E,
  room: Size = usual_room,
) fails E | index_file.BadIndex {
  var out = List<u8>()
  for answer in answers.lines() {
    @add_line(answer, edit notes, room, edit out)
    if out.size >= piece_size {
      print(out)
      out.clear()
    }
  }

  print(out)
}

fn Margins.add_line(self, answer: [u8], edit notes: Notes, room: Size, edit out: List<u8>) {
  claim if succeeds {
    any note: Text { is_note(note) and out == old out + answer + note + "\n" }
  }

  out.extend(answer)
  products = @land.products_in(answer)
  if notes.by_products.get(products) is some(note) {
    out.extend(note)
  } else if not products.is_empty() {
    note = @note_for(products)
    out.extend(note)
    if notes.bytes > room { notes = Notes() }
    notes.bytes += note.size
    notes.by_products[products] = note
  }

  out.push('\n')
}
