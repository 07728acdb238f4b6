// The kinds that the publisher can pick from: the nine that are built in, and then their own.
import json { Json }
import ./job { Price }
import ./kinds { Design, Kind, built_in }
import ./names { NameFault, Origin, clash_when_saved, has_fair_length, is_allowed, may_be_entered }

pub const max_designs = 12

// Why a kind can't be created, changed or deleted.
pub type Refusal = bad_name(NameFault) | catalog_full | too_thick(pages: Int) | gone | out_of_date

// The oldest design is first. The kinds that are `unticked` aren't used for filling. `fees` has
// what a setter is paid for one puzzle, and leaves out the kinds whose fee is 0.
pub type Catalog {
  pub readonly designs: List<Design> = [],
  unticked: List<Kind> = [],
  fees: Map<Kind, Price> = Map(),
}
  // Only a puzzle has a fee, and none is left behind by a kind that has gone.
  claim every kind, _ in @fees {
    kind.is_puzzle() and if kind is :own(design) { @designs.has(design) }
  }
  claim every kind in @unticked {
    if kind is :own(design) { @designs.has(design) }
  }
  claim @designs.size <= max_designs
  claim every design in @designs { has_fair_length(design.name) }
  // No two kinds have the same name, ignoring case.
  claim every design in @designs {
    every kind in built_in { not clash_when_saved(kind.label(), design.name) }
  }
  claim every later in 0..@designs.size {
    every earlier in 0..later {
      @designs[earlier] != @designs[later]
        and not clash_when_saved(@designs[earlier].name, @designs[later].name)
    }
  }

pub data SavedFee { kind: Kind, fee: Price }

pub data SavedCatalog {
  designs: List<Design>,
  unticked: List<Kind> = [],
  fees: List<SavedFee> = [],
}

pub SavedCatalog is Json

// A saved catalog is read by adding its kinds again, so it has to keep the same rules.
pub Catalog is StandIn {
  fn stand_in(self) -> SavedCatalog {
    fees = @fees.map((kind, fee) => SavedFee { kind, fee })
    SavedCatalog { designs: @designs, unticked: @unticked, fees }
  }

  fn from_stand_in(take saved: SavedCatalog) -> Catalog? {
    var catalog = Catalog()
    for design in saved.designs {
      catalog.create(design, origin: :saved) catch _ { return none }
    }

    for kind in saved.unticked {
      if not catalog.has(kind) { return none }
      catalog.set_tick(kind, false)
    }

    for entry in saved.fees {
      if not (catalog.has(entry.kind) and entry.kind.is_puzzle()) { return none }
      catalog.set_fee(entry.kind, entry.fee)
    }

    catalog
  }
}

pub fn Catalog.new() -> Catalog { Catalog {} }

pub fn Catalog.kinds(self) -> List<Kind> {
  claim result == built_in + @designs.map(design => Kind.own(design))
  claim every kind: Kind { result.has(kind) == @has(kind) }

  own = @designs.map(design => Kind.own(design))
  prove every kind: Kind { kind is :own(_) or built_in.has(kind) }
  built_in + own
}

pub fn Catalog.has(self, kind: Kind) -> Bool {
  if kind is :own(design) { @designs.has(design) } else { true }
}

pub fn Catalog.named(self, name: Str) -> Kind? {
  @kinds().first_where(kind => kind.label() == name)
}

pub fn Catalog.is_ticked(self, kind: Kind) -> Bool { not @unticked.has(kind) }

pub fn Catalog.set_tick(edit self, kind: Kind, is_ticked: Bool) {
  require @has(kind)
  claim @is_ticked(kind) == is_ticked and @designs == old @designs
  claim every other: Kind { @fee(other) == (old self).fee(other) }
  claim every other: Kind {
    other == kind or @is_ticked(other) == (old self).is_ticked(other)
  }

  @unticked.retain(other => other != kind)
  if not is_ticked { @unticked.push(kind) }
}

pub fn Catalog.fee(self, kind: Kind) -> Price {
  claim if result > 0 { kind.is_puzzle() and @has(kind) }

  @fees.get(kind) else 0
}

pub fn Catalog.set_fee(edit self, kind: Kind, fee: Price) {
  require @has(kind) and kind.is_puzzle()
  claim @fee(kind) == fee and @designs == old @designs and @unticked == old @unticked
  claim every other: Kind { other == kind or @fee(other) == (old self).fee(other) }

  if fee == 0 { @fees.swap_remove(kind) } else { @fees[kind] = fee }
}

// The largest puzzles go first, and the small ones use up what they leave. Those of one size stay
// in the catalog's order. Filling is free, so it never uses a puzzle that has a fee.
pub fn Catalog.filling_order(self) -> List<Kind> {
  claim every kind: Kind {
    result.has(kind) == (@has(kind) and kind.is_puzzle() and @is_ticked(kind) and @fee(kind) == 0)
  }

  claim every at in 1..result.size { result[at - 1].size().cells >= result[at].size().cells }

  usable = @kinds().filter(kind => kind.is_puzzle() and @is_ticked(kind) and @fee(kind) == 0)
  usable.sorted_by(kind => -kind.size().cells)
}

pub fn Catalog.create(edit self, design: Design, origin: Origin = :entered) fails Refusal {
  claim succeeds
    == (old @designs.size < max_designs and is_allowed(design.name, old @designs, origin))
  claim if fails { self == old self } else { @designs == old @designs + [design] }
  claim if succeeds { not (old @designs).has(design) and @is_ticked(:own(design)) }
  claim if succeeds { @fee(:own(design)) == 0 }
  claim every kind: Kind { @fee(kind) == (old self).fee(kind) }

  if @designs.size == max_designs { fail Refusal.catalog_full }
  if names.fault_in(design.name, @designs, origin) is some(fault) { fail Refusal.bad_name(fault) }
  @designs.push(design)
}

pub fn Catalog.change(edit self, at: Size, design: Design) fails Refusal {
  require at < @designs.size
  claim succeeds == may_be_entered(design.name, (old @designs).without(at))
  claim if fails { self == old self } else { @designs == (old @designs).with_item_at(at, design) }

  // The kind keeps its fee for as long as it's a puzzle, and no other kind's is touched.
  spec before = Kind.own((old @designs)[at])
  spec after = Kind.own(design)
  claim if succeeds {
    @fee(after) == (if after.is_puzzle() { (old self).fee(before) } else { 0 })
  }

  claim every other: Kind {
    other == before or other == after or @fee(other) == (old self).fee(other)
  }

  others = @designs[..at] + @designs[at + 1..]
  if names.fault_in(design.name, others, :entered) is some(fault) { fail Refusal.bad_name(fault) }

  if @unticked.has(:own(@designs[at])) {
    @unticked.retain(kind => kind != :own(@designs[at]))
    @unticked.push(:own(design))
  }

  if @fees.swap_remove(:own(@designs[at])) is some(fee) and design.purpose is :puzzle(_) {
    @fees[:own(design)] = fee
  }

  @designs[at] = design
}

pub fn Catalog.delete(edit self, design: Design) {
  claim @designs == (old @designs).filter(other => other != design)
  claim every kind: Kind {
    @fee(kind) == (if kind == :own(design) { 0 } else { (old self).fee(kind) })
  }

  at = @designs.find(design) else return
  @unticked.retain(kind => kind != :own(design))
  @fees.swap_remove(:own(design))
  _ = @designs.remove(at)
}
