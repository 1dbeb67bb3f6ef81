// One booklet: its approved text, and how many good copies of each sheet have been printed.
import json { Json }
import ./layout { Design, Sheet }

pub type Copies = Int where 1 <= it <= 10_000

// The printed copies of one sheet. `sheet` is what they were printed from.
pub data Pile is Json { sheet: Sheet, count: Size }

pub type Booklet {
  pub service: Moment,
  pub copies: Copies,
  pub readonly design: Design,
  pub readonly piles: List<Pile>,
}
  // There's a pile for each sheet, and it only ever holds the approved text on the approved paper.
  claim @piles.size == @design.sheet_count()
  claim every position in 0..@piles.size { @piles[position].sheet == @design.sheet(position) }

pub Booklet is Json

pub fn Booklet.new(service: Moment, copies: Copies, design: Design) -> Booklet {
  claim result.service == service and result.copies == copies and result.design == design
  claim every pile in result.piles { pile.count == 0 }

  piles = List.filled_by(design.sheet_count(), position => Pile {
    sheet: design.sheet(position),
    count: 0,
  })

  Booklet { service, copies, design, piles }
}

// Returns how many more copies of a sheet have to be printed.
pub fn Booklet.missing(self, position: Size) -> Size { max(@copies - @piles[position].count, 0) }

pub fn Booklet.sheets_missing(self) -> Int { @piles.sum(pile => @missing(pile.sheet.position)) }

pub fn Booklet.sheets_needed(self) -> Int { @copies * @piles.size }
