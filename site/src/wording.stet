// Chooses the note's words.
import ./hand { hardest_pull_grams }
import ./orders { Order }
import ./prints { Print }
import ./reasons { Reason }
import ./stall { Stall }

pub fn explanation(reason: Reason, order: Order?, designs: [Print]) -> Text {
  match reason {
    :no_sale(:covered) | :no_seam(:covered) => "It's under other cloth. Pull it free."
    :no_seam(:unmatched) => "The print wouldn't match. The cloth between is sold."
    :caught => "The cloth is caught on the bolt. Pull it free, or cut it."
    :no_sale(:uncut) => "Cut it off the bolt first."
    :no_sale(:lacking) => {
      wanted = order else panic("a buyer's reason goes when she does")
      "She wants {wanted.amount()} of {designs[wanted.bolt].motif.title}."
    }
  }
}

// How a tug is going, or else what to try next.
pub fn advice(stall: Stall) -> Literal {
  if stall.tug() is some(tug) {
    if tug.friction() >= hardest_pull_grams { return "It's too deep to shift. Try higher up." }
    if stall.is_fold_blocked() { return "Something's in the way. Try lifting it." }
    return if tug.beats_friction() {
      "The pull wins, and the fold gives."
    } else {
      "Friction is holding this fold."
    }
  }

  if stall.is_bare() and stall.cloth.stock.wound.all(wound => wound == 0) {
    if stall.cloth.points.is_empty() { return "Every inch is sold. Start over for a new day." }
    return if stall.cloth.stock.sold.is_empty() {
      "All four bolts are on the mat. Rummage in the pile, or start over."
    } else {
      "All that's left is on the mat. Rummage in the pile, or start over."
    }
  }

  if stall.is_bare() {
    if stall.cloth.points.is_empty() { return "That board is bare. Take another bolt." }
    return "That board is bare. Take another bolt, or tug a fold."
  }

  if stall.has_pile() { return "Pinch a buried fold by its pale edge, and tug." }
  "Take hold of the cloth. Pull it, flick it or let it down."
}
