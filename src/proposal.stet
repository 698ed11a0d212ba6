// Works out what an order would give, for the crew to confirm.
import ./circle { Length, Rig }
import ./geo { Position, metres_or }
import ./order { Order, Refusal }
import ./watch { Plan, Watch }

const max_wait = 1m

// The anchor is a place, so it stays where it was shown however the boat moves before the `yes`.
pub data Proposal {
  anchor: Position?,
  chain: Length,
  typed_at: Duration,
  lacks_heading: Bool = false,
}

// Fails with a Refusal.
pub fn propose(order: Order, watch: Watch, now: Duration) -> Proposal {
  claim if succeeds { result.typed_at == now }

  // An order for the chain leaves the anchor alone, and any other leaves the chain alone.
  claim if succeeds {
    if order is :chain(metres) {
      result.chain == metres and identical(result.anchor, watch.plan.anchor)
    } else {
      result.chain == watch.plan.rig.chain
    }
  }

  // Only `anchor later` unmarks the anchor, and only if it's marked.
  claim if order is :anchor(none) { fails == (watch.plan.anchor is none) }
  claim if order is :chain(metres) { fails == (metres == watch.plan.rig.chain) }
  claim if succeeds and order is not :chain(_) {
    (result.anchor is none) == (order is :anchor(none))
  }

  // One that needs the boat's position is refused without it.
  claim if order is :from_boat(_, _) | :drop and watch.boat(now) is not :at(_) { fails }

  var proposal = Proposal { anchor: watch.plan.anchor, chain: watch.plan.rig.chain, typed_at: now }
  match order {
    :chain(metres) => {
      if metres == proposal.chain { fail Refusal.no_change }
      proposal.chain = metres
    }
    :anchor(position) => proposal.move_anchor(position)
    :from_boat(metres, bearing) => proposal.move_anchor(from_boat(watch, metres, bearing, now))
    :drop => {
      heading = watch.heading(now)
      ahead = if heading is none { 0 } else { watch.plan.rig.antenna }
      proposal.move_anchor(from_boat(watch, ahead, heading else 0.0, now))
      proposal.lacks_heading = heading is none
    }
  }

  proposal
}

fn from_boat(watch: Watch, metres: Length, bearing: F64, now: Duration) -> Position {
  match watch.boat(now) {
    :at(boat) => boat.moved(metres, bearing) else fail Refusal.beyond_a_pole
    :no_fix => fail Refusal.no_fix
    :too_far_apart => fail Refusal.too_far_apart
  }
}

fn Proposal.move_anchor(edit self, to: Position?) {
  shown = to.map(position => position.as_shown())
  if shown == @anchor.map(position => position.as_shown()) { fail Refusal.no_change }
  @anchor = shown
}

pub fn Proposal.has_expired(self, now: Duration) -> Bool { now - @typed_at > max_wait }

pub fn Proposal.question(self, watch: Watch) -> Text {
  plan = Plan { ..watch.plan, anchor: @anchor, rig: Rig { ..watch.plan.rig, chain: @chain } }
  anchor = @anchor.map(position => "{position}") else "unmarked"
  circle = metres_or(plan.radius(watch.depth), "unknown")
  distance = if watch.boat(@typed_at) is :at(position) { plan.distance_to(position) } else { none }
  boat = metres_or(distance, "unknown")
  note = if @lacks_heading { "no heading, so at the boat: " } else { "" }
  "{note}anchor {anchor}, chain {@chain} m, circle {circle}, boat {boat}. Type yes to confirm"
}
