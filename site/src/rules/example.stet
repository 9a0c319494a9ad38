// A made-up cell that grinds the inner rings of bearings, for the page to open with.
import ./layout { Layout }
import ./piece { HandTime, Kind, Length, Offset, Piece, RunTime, Side, Stand, Tending }
import ./study { Study }

table Item | label: Str        | kind: Kind | size: (Length, Length) | hand: HandTime? | run: RunTime {
  blanks   | "Blank rings"     | :rack      | (120, 80)              | 20              | 0
  face     | "Face grinder"    | :grinder   | (180, 130)             | 50              | 320
  raceway  | "Raceway grinder" | :grinder   | (180, 130)             | 60              | 350
  bore     | "Bore grinder"    | :grinder   | (180, 130)             | 60              | 400
  washer   | "Washer"          | :washer    | (160, 120)             | 40              | 240
  gauge    | "Gauge"           | :gauge     | (120, 80)              | 70              | 50
  finished | "Finished rings"  | :rack      | (120, 80)              | 20              | 0
  pillar   | "Pillar"          | :obstacle  | (60, 60)               | none            | 0
  tank     | "Coolant tank"    | :obstacle  | (130, 70)              | none            | 0
  cabinet  | "Tool cabinet"    | :obstacle  | (80, 110)              | none            | 0
}

// An item, its north west corner, and the side where the operator stands.
type Placing = (Item, Offset, Offset, Side)

const today: List<Placing> = [
  (:blanks, 30, 480, :east),
  (:face, 100, 40, :south),
  (:raceway, 720, 40, :south),
  (:bore, 420, 40, :south),
  (:washer, 850, 360, :west),
  (:gauge, 560, 530, :north),
  (:finished, 300, 540, :north),
  (:pillar, 640, 290, :south),
  (:tank, 110, 380, :south),
  (:cabinet, 310, 120, :south),
]

const first_idea: List<Placing> = [(:washer, 400, 300, :east)]

const u_shape: List<Placing> = [
  (:cabinet, 900, 40, :south),
  (:blanks, 10, 180, :east),
  (:bore, 480, 40, :south),
  (:raceway, 290, 40, :south),
  (:washer, 470, 300, :north),
  (:gauge, 330, 300, :north),
  (:finished, 180, 300, :north),
]

fn place(placings: [Placing]) -> Layout {
  var floor = Layout(1000, 640)
  for (item, x, y, side) in placings {
    (front, flank) = item.size
    (width, depth) = if side is :north | :south { (front, flank) } else { (flank, front) }
    tending = item.hand.map(hand => Tending {
      stand: Stand { side, along: front / 2 },
      hand,
      run: item.run,
    })

    new = Piece { id: Int(item), kind: item.kind, name: item.label, x, y, width, depth, tending }
    floor.put(new) catch _ { panic("the example's pieces fit") }
  }

  floor
}

pub fn begun() -> Study {
  Study {
    title: "Inner ring cell",
    before: place(today),
    after: place(today + first_idea),
    takt: 500,
  }
}

pub fn finished() -> Study { Study { ..begun(), after: place(today + u_shape) } }
