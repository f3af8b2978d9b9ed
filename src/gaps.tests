import ./answers { Finder }
import ./mixtures { Mixable, Named, Traced, in_order, map_of, mixables, plain_gap, text_of }

fn listing_of(list: [Mixable], tenths: Int?) -> Text {
  map = map_of(list)
  land = Landscape(map, text_of(list))
  limit = tenths.map(count => decimals.parse("{count}e-1"))
  listing(land, Finder(map).answer(own_recipes(land)).output.lines(), limit).utf8_lossy()
}

fn plain_listing(list: [Mixable], tenths: Int?) -> Text {
  finder = Finder(map_of(list))
  gaps = in_order(list.map(each => Named { name: each.name, height: plain_gap(list, each) }))
  var stable = "", rest = ""
  for Named { name, height } in gaps {
    if tenths is some(limit) and not height.is_within(limit) { continue }
    [a, b, c] = (list.first_where(each => each.name == name) else panic("it's listed")).counts
    answer = finder.answer(Block.of("{a} {b} {c}")).output.utf8_lossy()
    if answer == "{name} 1\n" {
      stable.add("{name} stable {height.text()} {answer}")
    } else {
      rest.add(
        "{name} {if height.top.is_zero() { "tied" } else { "above" }} {height.text()} {answer}"
      )
    }
  }

  stable + rest
}

type Tenths = Int where 0 <= it <= 4

test "the lines are the slow model's, whatever the order of the list" (
  drawn: List<Traced>,
  limit: Tenths?,
) {
  list = mixables(drawn)
  expected = plain_listing(list, limit)
  expect listing_of(list, limit) == expected
  expect listing_of(list.reversed(), limit) == expected
}
