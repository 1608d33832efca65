// What can be done to the chosen dish without dragging it.
import math { pi }
import widgets/toasts
import ./hand { Grip, Hold }
import ./play
import ./pointer
import ./topping_up { Refusal }
import ./vector { Vector, vec }

pub table Command | label: Str {
  next_dish       | "Choose the next dish"
  top_up          | "Top up"
  press_left      | "Press left rim"
  press_right     | "Press right rim"
  pick_up         | "Pick up, or let go"
  turn_left       | "Turn left"
  turn_right      | "Turn right"
  turn_over       | "Turn over"
  carry_left      | "Carry it left"
  carry_right     | "Carry it right"
  carry_up        | "Raise it"
  carry_down      | "Lower it"
  put_away        | "Put away"
}

const turning_step = pi / 8.0
const carrying_step = 2.0

pub fn run(command: Command) {
  match command {
    :next_dish => {
      pointer.let_go(:player)
      play.choose_next()
    }
    :top_up => top_up()
    :press_left => press_rim(-1.0)
    :press_right => press_rim(1.0)
    :pick_up => if play.sink.hand is none { play.lift_chosen() } else { pointer.let_go(:player) }
    :turn_left => turn(turning_step)
    :turn_right => turn(-turning_step)
    :turn_over => turn(pi)
    :carry_left => carry(vec(-carrying_step, 0.0))
    :carry_right => carry(vec(carrying_step, 0.0))
    :carry_up => carry(vec(0.0, carrying_step))
    :carry_down => carry(vec(0.0, -carrying_step))
    :put_away => {
      pointer.let_go(:player)
      play.remove_chosen()
    }
  }
}

// Presses come in quick runs, and a notice for each would bury the panel on a phone.
var just_said: Refusal? = none

fn top_up() {
  if play.top_up_chosen() is some(refusal) and @just_said != refusal { say(refusal) }
}

action say(refusal: Refusal) {
  restart if running

  toasts.show(refusal.why)
  @just_said = refusal
  await sleep(4s)
  @just_said = none
}

fn carry(step: Vector) {
  if play.sink.hand is some(hand) { play.move_hand(hand.target + step) }
}

fn turn(angle: F64) {
  if not pointer.is_dragging { play.hold_chosen() }
  play.turn_hand(angle)
}

// `side` is negative for the lip that's further left just now. Another press before this one is
// over carries on from it.
action press_rim(side: F64) {
  restart if running

  index = play.chosen else return
  if pointer.is_dragging { return }
  (left, right) = play.sink.dishes[index].lips()
  grip = Grip {
    dish: index,
    hold: if (right.x - left.x) * side > 0.0 { Hold.right_lip } else { Hold.left_lip },
  }

  if play.sink.hand?.grip != grip { play.grab(grip) }
  await sleep(600ms)
  if play.sink.hand?.grip == grip and not pointer.is_dragging { pointer.let_go(:interruption) }
}
