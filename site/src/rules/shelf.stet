// The drawings that have been put aside, newest first.
import ./drawing { Drawing }
import ./examples { Example }

const max_drawings = 10

pub type Shelf { pub readonly drawings: List<Drawing> }
  claim @drawings.size <= max_drawings
  claim every later in 0..@drawings.size {
    every earlier in 0..later { @drawings[earlier] != @drawings[later] }
  }

// Makes a shelf of the first ten drawings that differ. An example that hasn't been edited is left
// out, since it can always be opened again.
pub fn Shelf.of(newest_first: [Drawing]) -> Shelf {
  examples = Example.all.map(example => Drawing(example.sequence()))
  first_ten(newest_first.filter(drawing => not examples.has(drawing)))
}

fn first_ten(newest_first: [Drawing]) -> Shelf {
  claim every drawing in result.drawings { newest_first.has(drawing) }
  claim result.drawings.first() == newest_first.first()

  // A drawing is only lost if ten newer ones are kept.
  claim every at, drawing in newest_first {
    result.drawings.has(drawing)
      or (result.drawings.size == 10
        and every kept in result.drawings { newest_first[..at].has(kept) })
  }

  var drawings = List<Drawing>()
  for at, drawing in newest_first {
    invariant every kept in drawings { newest_first[..at].has(kept) }

    if drawings.size == max_drawings { break }
    if not drawings.has(drawing) { drawings.push(drawing) }
  }

  Shelf { drawings }
}
