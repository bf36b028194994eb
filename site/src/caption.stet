// The note on the picture: what to try next, how a tug is going, or why the seller has refused or
// given up.
import ./gauge { Gauge }
import ./market
import ./placement
import ./reasons
import ./wording

// This is a little over the half second that it takes to read a sentence.
const shortest_stay = 550ms

pub view Caption() {
  live tug = market.seller.stall.tug()

  <div class="caption at-{placement.spot.name}" class.refusal={reasons.current is not none}>
    if @tug is some(tug) { <Gauge tug={tug}/> }
    <p role="status">
      if reasons.current is some(reason) {
        {wording.explanation(reason, market.today.order, market.designs)}
      } else {
        <Advice/>
      }
    </p>
  </div>
}

// A fold that's about to slide can beat its friction and be held again many times a second. So
// while cloth is pinched, each sentence is kept for long enough to read. A new pinch doesn't wait.
view Advice() {
  live latest = wording.advice(market.seller.stall)
  var kept = @latest

  task keep_each_sentence {
    run while market.seller.stall.hand is not none
    restart on market.seller.stall.hand?.pinched_at

    loop {
      @kept = @latest
      await sleep(shortest_stay)
      await until @kept != @latest
    }
  }

  {if market.seller.stall.hand is none { @latest } else { @kept }}
}
