// What to fetch from the stores. It is read off the hoses, so the two can't disagree.
import ./hoses { Hose }
import ./ports { Outlet, Part }

pub table Kind    | label: Str {
  cylinder        | "Double-acting cylinder"
  cylinder_valve  | "5/2 cylinder valve"
  reversing_valve | "5/2 reversing valve"
  switch          | "3/2 end switch"
  start           | "3/2 Start valve"
  shuttle         | "Shuttle valve"
  tee             | "Tee"
}

// All the parts of one kind.
pub data Stock { kind: Kind, names: List<Text> }

// Kinds that aren't needed are left out.
pub fn stock_for(hoses: [Hose]) -> List<Stock> {
  // Sorting the shorter names first puts R2 before R10, and a1 before a0′.
  parts = parts_for(hoses).sorted_by(part => (part.label()[0], part.label().size, part.label()))
  named = parts.map(part => (kind_of(part), part.label()))
    + tees_for(hoses).map(outlet => (Kind.tee, "on {outlet.label()}"))

  Kind.all
    .map(kind => Stock { kind, names: named.filter(it => it.0 == kind).map(it => it.1) })
    .filter(stock => not stock.names.is_empty())
}

fn kind_of(part: Part) -> Kind {
  match part {
    :cylinder(_) => :cylinder
    :valve(:of_cylinder(_)) => :cylinder_valve
    :valve(:reversing(_)) => :reversing_valve
    :gate(:switch(_)) => :switch
    :gate(:start) => :start
    :shuttle(_) => :shuttle
  }
}

fn parts_for(hoses: [Hose]) -> List<Part> {
  var parts = List<Part>()
  for hose in hoses {
    if hose.to.part() is some(part) and not parts.has(part) { parts.push(part) }
  }

  parts
}

// The outlet that each tee is on.
fn tees_for(hoses: [Hose]) -> List<Outlet> {
  var used = Set<Outlet>(), tees = List<Outlet>()
  for hose in hoses {
    if hose.from.part() is not none and used.has(hose.from) { tees.push(hose.from) }
    used.add(hose.from)
  }

  tees
}
