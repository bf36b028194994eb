// Where the note goes, so that a reason is in view together with the button that it's about.
import page

import ./reasons { Reason }

// The note is in the picture's corner, unless it's at the top or the bottom of the window.
pub type Spot = corner | top | bottom

// The parts of the page that the note is placed by. The view that draws each gives it this id.
pub table Landmark | id: Literal {
  picture          | "picture"
  move_buttons     | "move-buttons"
  till_buttons     | "till-buttons"
}

pub var spot = Spot.corner

task keep_reason_in_view {
  restart on reasons.current

  @spot = :corner
  reason = reasons.current else return
  loop {
    @spot = spot_for(reason)
    await Window.wait_for(["scroll", "resize"])
  }
}

// Once the corner is scrolled away, a reason goes to the edge that's further from its button.
fn spot_for(reason: Reason) -> Spot {
  if Landmark.picture.rect().y >= 0.0 { return :corner }
  buttons = buttons_for(reason).rect()
  if 2.0 * buttons.y + buttons.height < F64(Window.size().1) { :bottom } else { :top }
}

fn buttons_for(reason: Reason) -> Landmark {
  match reason {
    :no_sale(_) | :no_seam(_) => :till_buttons
    :caught => :move_buttons
  }
}

fn Landmark.rect(self) -> page.Rect {
  page.rect(page.id_selector(@id)) else panic("a landmark is always drawn")
}
