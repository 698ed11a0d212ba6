// Holds an order until the crew confirm it, and answers them about it.
import ./circle { Rig }
import ./order { Order, Refusal }
import ./proposal { Proposal, propose }
import ./screen
import ./watch { Watch }

// `order` is what a `yes` would confirm.
pub type Pending { pub readonly order: Proposal? = none }

pub fn Pending.new() -> Pending { Pending {} }

pub fn Pending.drop(edit self) { @order = none }

// Shows what an order would give, and holds it in place of any other.
pub fn Pending.offer(edit self, typed: Order, watch: Watch, now: Duration) {
  @order = none
  proposed = propose(typed, watch, now) catch reason { return refuse(reason) }
  ask(proposed, watch)
  @order = proposed
}

// Returns whether the watch was changed.
pub fn Pending.confirm(edit self, edit watch: Watch, now: Duration) -> Bool {
  match @order.take() {
    none => refuse(:nothing_waiting)
    some(order) if order.has_expired(now) => refuse(:too_late)
    some(order) => {
      watch.change(order.anchor, order.chain, now)
      return true
    }
  }

  false
}

pub fn ask(proposed: Proposal, watch: Watch) { screen.say(proposed.question(watch)) }

pub fn refuse(reason: Refusal) { screen.say("refused: {reason.words}") }
