// One way to buy a family's wishes at one home: all separately, or as a package plus extras.
import ./coverage
import ./home { Entry, Home, Package }
import ./items { Count, Item }
import ./money { Cents }
import ./plan { Plan }
import ./price { Price }

// Where a line's price comes from.
pub type Source = list | model(name: Text) | other_seller

// Of the `count` that are needed, `included` come with the package. `price` is for one.
pub data Line {
  key item: Item,
  count: Count,
  included: Int,
  price: Price,
  allowance: Cents? = none,
  source: Source = :list,
  // The family didn't ask for it, but the home requires it for their viewing.
  is_for_viewing: Bool = false,
} where 0 <= included <= count

// How many have to be bought on top of the package.
pub fn Line.extra(self) -> Int { @count - @included }

fn Line.before_allowance(self) -> Int { @extra() * @price.least() }

pub fn Line.charge(self) -> Int { max(0, @before_allowance() - (@allowance else 0)) }

// Whether the package leaves nothing to pay for it, for certain.
pub fn Line.is_covered(self) -> Bool {
  @extra() == 0 or (@allowance is not none and @price is :exactly(_) and @charge() == 0)
}

// Whether the package would save more if the item's price turned out to be higher.
pub fn Line.may_save_more(self) -> Bool {
  @price is not :exactly(_) and (@included > 0 or (@allowance else 0) > @before_allowance())
}

// A gap is something that has to be bought, and has no firm price.
pub fn Line.is_gap(self) -> Bool { @extra() > 0 and @price is not :exactly(_) }

pub fn Line.is_paid_outside(self) -> Bool { @item.is_outside() or @source == :other_seller }

// Three words are easy to confuse, and each is narrower than the one before.
// - "Not offered" is a price. It's what a home's list says of an item.
// - An item is withheld if it's not offered, and isn't an outside cost, which someone else sells.
//   That's the same in every way of buying at the home.
// - It's refused if it's withheld, and this way of buying leaves some of it to be bought by itself.
pub fn Line.is_withheld(self) -> Bool { @price == :not_offered and not @item.is_outside() }

fn Line.is_refused(self) -> Bool { @extra() > 0 and @is_withheld() }

// With none for `package`, everything is bought separately.
pub data Way { package: Package?, lines: List<Line> }

pub fn Way.package_price(self) -> Int { @package?.price else 0 }

pub fn Way.has_starting_package(self) -> Bool { @package is some(package) and not package.is_firm }

// If there are gaps, this is only the least that the bill could be.
pub fn Way.total(self) -> Int { @package_price() + @lines.sum(line => line.charge()) }

pub fn Way.open_lines(self) -> List<Line> {
  claim result
    == @lines.filter(line => line.included < line.count and line.price is not :exactly(_))

  @lines.filter(line => line.is_gap())
}

// All that has no firm price. A package that has only a starting price is one gap.
pub fn Way.gaps(self) -> List<Entry> {
  unpriced = @open_lines().map(line => Entry.item(line.item))
  if @package is some(package) and not package.is_firm {
    [Entry.package(package.name)] + unpriced
  } else {
    unpriced
  }
}

pub proof fn the_gaps_are_all_that_is_open(way: Way) {
  claim way.gaps().size == way.open_lines().size + if way.has_starting_package() { 1 } else { 0 }
  claim every line in way.open_lines() { way.gaps().has(:item(line.item)) }
  claim if way.package is some(package) {
    way.gaps().has(:package(package.name)) == not package.is_firm
  }
}

// How many items are refused.
pub fn Way.refusals(self) -> Int { @lines.count(line => line.is_refused()) }

pub fn Way.refused_items(self) -> List<Item> {
  claim result.size == @refusals()

  @lines.filter(line => line.is_refused()).map(line => line.item)
}

pub fn Way.is_complete(self) -> Bool {
  claim result == @gaps().is_empty()
  claim result
    == (@package?.is_firm != false
      and every line in @lines { line.included == line.count or line.price is :exactly(_) })

  not @has_starting_package() and not @lines.any(line => line.is_gap())
}

pub fn Way.line(self, item: Item) -> read Line? { @lines.first_where(line => line.item == item) }

// Every need has a line with its full count, and there's no other line, nor two for one item.
pub spec fn covers(lines: [Line], needs: Map<Item, Count>) -> Bool {
  (every item, _ in needs {
    any line in lines { line.item == item }
  })
    and (every line in lines { needs.get(line.item) == line.count })
    and (every later in 0..lines.size {
      every earlier in 0..later { lines[earlier].item != lines[later].item }
    })
}

// A line is charged only for the number that's needed beyond what the package has, and has the
// allowance for its own item.
pub spec fn charges_only_extras(way: Way, plan: Plan, home: Home) -> Bool {
  every line in way.lines {
    line.extra() == max(0, line.count - coverage.supplied(plan, home, way.package, line.item))
      and line.allowance == coverage.allowance(plan, home, way.package, line.item)
  }
}

pub spec fn is_fair(way: Way, plan: Plan, home: Home) -> Bool {
  covers(way.lines, plan.needs(home))
    and charges_only_extras(way, plan, home)
    and every line in way.lines {
      line.price == plan.price_at(home, line.item)
        and line.source == source_of(plan, home, line.item)
        and line.is_for_viewing == (line.item == items.embalming and not plan.wishes.has(line.item))
    }
}

fn source_of(plan: Plan, home: Home, item: Item) -> Source {
  if plan.other_seller_price(item) is not none { return :other_seller }
  if home.picked(item) is some(model) { :model(model.name) } else { :list }
}

pub fn way_for(plan: Plan, home: Home, package: read Package?) -> Way {
  claim result.package == package and is_fair(result, plan, home)

  needs = plan.needs(home)
  lines = items.in_order(needs.keys()).map(item => Line {
    item,
    count: needs[item],
    included: min(needs[item], coverage.supplied(plan, home, package, item)),
    price: plan.price_at(home, item),
    allowance: coverage.allowance(plan, home, package, item),
    source: source_of(plan, home, item),
    is_for_viewing: item == items.embalming and plan.adds_embalming(home),
  })

  Way { package, lines }
}
