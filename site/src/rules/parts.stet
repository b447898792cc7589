// What to fetch from the stores. It is read off the hoses, so the two can't disagree.
import ./circuit { Circuit }
import ./hoses { Hose }
import ./plan { build, has_inlet, has_part }
import ./ports { Inlet, Outlet, Part }

pub table Kind    | label: Str {
  cylinder        | "Double-acting cylinder"
  cylinder_valve  | "5/2 cylinder valve"
  reversing_valve | "5/2 reversing valve"
  switch          | "3/2 end switch"
  start           | "3/2 Start valve"
  shuttle         | "Shuttle valve"
  tee             | "Tee"
}

// All the parts of one kind.
pub data Stock { kind: Kind, names: List<Text> }

// Kinds that aren't needed are left out.
pub fn stock_for(hoses: [Hose]) -> List<Stock> {
  // Sorting the shorter names first puts R2 before R10, and a1 before a0′.
  parts = parts_for(hoses).sorted_by(part => (part.label()[0], part.label().size, part.label()))
  named = parts.map(part => (kind_of(part), part.label()))
    + tees_for(hoses).map(outlet => (Kind.tee, "on {outlet.label()}"))

  Kind.all
    .map(kind => Stock { kind, names: named.filter(it => it.0 == kind).map(it => it.1) })
    .filter(stock => not stock.names.is_empty())
}

fn kind_of(part: Part) -> Kind {
  match part {
    :cylinder(_) => :cylinder
    :valve(:of_cylinder(_)) => :cylinder_valve
    :valve(:reversing(_)) => :reversing_valve
    :gate(:switch(_)) => :switch
    :gate(:start) => :start
    :shuttle(_) => :shuttle
  }
}

// Each part that a hose goes into is listed once, and no other is.
pub spec fn are_needed(hoses: [Hose], parts: [Part]) -> Bool {
  parts.all_distinct(part => part) and every part: Part {
    parts.has(part) == any hose in hoses { hose.to.part() == part }
  }
}

fn parts_for(hoses: [Hose]) -> List<Part> {
  claim are_needed(hoses, result)

  var parts = List<Part>()
  for hose in hoses {
    if hose.to.part() is some(part) and not parts.has(part) { parts.push(part) }
  }

  parts
}

// The outlet that each tee is on.
fn tees_for(hoses: [Hose]) -> List<Outlet> {
  // A rail needs none, and any other outlet needs one for each hose beyond its first.
  claim every outlet: Outlet {
    result.count(tee => tee == outlet)
      == if outlet is :air | :line(_) {
        0
      } else {
        max(hoses.count(it => it.from == outlet) - 1, 0)
      }
  }

  var used = Set<Outlet>(), tees = List<Outlet>()
  for at, hose in hoses {
    invariant every outlet: Outlet {
      count = hoses[..at].count(it => it.from == outlet)
      used.has(outlet) == (count > 0)
        and tees.count(tee => tee == outlet)
          == if outlet.part() is none { 0 } else { max(count - 1, 0) }
    }

    if hose.from.part() is not none and used.has(hose.from) { tees.push(hose.from) }
    used.add(hose.from)
  }

  tees
}

// So the list has just the circuit's parts, and no hose begins at a part that is missing from it.
pub proof fn nothing_is_missing_or_spare(
  circuit: Circuit,
  hoses: [Hose],
  parts: [Part],
  part: Part,
) {
  require build(circuit, hoses) and are_needed(hoses, parts)
  claim parts.has(part) == has_part(circuit, part)
  claim every hose in hoses { hose.from.part() != part or parts.has(part) }

  spec inlet: Inlet = match part {
    :cylinder(cylinder) => :chamber(cylinder, :extended)
    :valve(valve) => :supply(valve)
    :gate(gate) => :gate(gate)
    :shuttle(pilot) => :shuttle(pilot, false)
  }

  prove inlet.part() == part and has_inlet(circuit, inlet) == has_part(circuit, part)
}
