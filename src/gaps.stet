// Makes the lines of `list`, such as `Fe3B above 0.162500 Fe 1/4 Fe2B 3/4`.
import ./blocks { Block }
import ./decimals { Number }
import ./landscape { Landscape }
import ./sums { Quotient, Ratio, in_grains }

// Returns each site's own formula as a recipe. The formulas are printed only for a Finder to parse
// them again, so that `list` shows just what `find` would answer, by the same proved code.
pub fn own_recipes(land: Landscape) -> Block {
  var recipes = ""
  for site in land.sites {
    recipes.add("{site.formula.a} {site.formula.b} {site.formula.c}\n")
  }

  Block.of(recipes)
}

data Row { site: Size, gap: Quotient }

// `answers` has a line for each of `own_recipes`.
pub fn listing(land: Landscape, answers: [[u8]], limit: Number?) -> List<u8> {
  var rows = rows_within(land, answers, limit)
  rows.sort_with((first, second) => is_before(land, first, second))

  var out = List<u8>()
  for Row { site, gap } in rows {
    word = if land.is_stable(site) {
      "stable"
    } else if gap.sum.sign() == 0 {
      "tied"
    } else {
      "above"
    }

    out.extend("{land.sites[site].name} {word} {gap.text()} ")
    out.extend(answers[site])
    out.push('\n')
  }

  out
}

spec fn is_within(gap: Ratio, limit: Number?) -> Bool {
  if limit is some(most) { gap.is_at_most(Ratio { top: in_grains(most), bottom: 1 }) }
}

spec fn is_row(land: Landscape, row: Row, limit: Number?) -> Bool {
  land.is_gap(row.site, row.gap.value())
    and row.gap.sum.value() >= 0
    and is_within(row.gap.value(), limit)
}

spec fn is_beyond(land: Landscape, site: Int, limit: Number?) -> Bool {
  any gap: Ratio { land.is_gap(site, gap) and not is_within(gap, limit) }
}

// Whether the site has one row, or has none and is beyond the limit.
spec fn is_settled(land: Landscape, site: Int, rows: [Row], limit: Number?) -> Bool {
  count = rows.count(row => row.site == site)
  count == 1 or (count == 0 and is_beyond(land, site, limit))
}

fn rows_within(land: Landscape, answers: [[u8]], limit: Number?) -> List<Row> {
  claim if succeeds {
    every row in result { is_row(land, row, limit) }
  }

  claim if succeeds {
    every site in 0..land.sites.size { is_settled(land, site, result, limit) }
  }

  most = limit.map(number => land.as_height(number))
  var rows = List<Row>()
  for site in 0..land.sites.size {
    invariant every row in rows { row.site < site and is_row(land, row, limit) }
    invariant every done in 0..site { is_settled(land, done, rows, limit) }

    gap = land.gap(site, land.products_in(answers[site]))
    if most is some(height) and gap.compare(height) > 0 { continue }
    rows.push(Row { site, gap })
  }

  rows
}

fn is_before(land: Landscape, first: Row, second: Row) -> Bool {
  is_stable = land.is_stable(first.site)
  if is_stable != land.is_stable(second.site) { return is_stable }
  order = if is_stable { 0 } else { first.gap.compare(second.gap) }
  order < 0 or (order == 0 and land.sites[first.site].name < land.sites[second.site].name)
}
