// Proves that Peterson's lock never lets two processes in at once. The first try is too weak, and
// its example shows which statement is missing.
import invariants { Fields, Statement, Step, System, check }

type Phase = idle | asking | waiting | inside

data Lock { phase: [Phase; 2], flag: [Bool; 2], turn: Int }

fn declare(edit lock: Lock, edit fields: Fields) {
  for me in 0..2 {
    fields.one_of(edit lock.phase[me], Phase.all)
    fields.flag(edit lock.flag[me])
  }

  fields.number(edit lock.turn, 0, 1)
}

fn steps(lock: Lock) -> List<Step<Lock>> { [0, 1].filter_map(me => step_of(lock, me)) }

// Returns none if the process has to wait.
fn step_of(lock: Lock, me: Int) -> Step<Lock>? {
  other = 1 - me
  var after = lock
  match lock.phase[me] {
    :idle => {
      after.flag[me] = true
      after.phase[me] = :asking
      Step { action: "P{me} raises its flag", after }
    }
    :asking => {
      after.turn = other
      after.phase[me] = :waiting
      Step { action: "P{me} gives up the turn", after }
    }
    :waiting => {
      if lock.flag[other] and lock.turn == other { return none }
      after.phase[me] = :inside
      Step { action: "P{me} enters", after }
    }
    :inside => {
      after.flag[me] = false
      after.phase[me] = :idle
      Step { action: "P{me} leaves", after }
    }
  }
}

fn is_exclusive(lock: Lock) -> Bool { lock.phase != [:inside, :inside] }
fn is_flag_up(lock: Lock, me: Int) -> Bool { lock.phase[me] == :idle or lock.flag[me] }
fn is_flag_down(lock: Lock, me: Int) -> Bool { lock.phase[me] != :idle or not lock.flag[me] }
fn has_turn(lock: Lock, me: Int) -> Bool { lock.phase[me] != :inside or lock.turn == me }

fn has_contested_turn(lock: Lock, me: Int) -> Bool {
  lock.phase[1 - me] != :waiting or has_turn(lock, me)
}

fn main() {
  start = Lock { phase: [:idle, :idle], flag: [false, false], turn: 0 }
  system = System<Lock> { fields: declare, initial: [start], step: steps }
  safety = Statement<Lock> { name: "at most one is inside", holds: is_exclusive }

  var candidates = List<Statement<Lock>>()
  for me in 0..2 {
    candidates.push(Statement { name: "P{me}'s flag is up unless idle", holds: is_flag_up(_, me) })
    candidates.push(Statement { name: "P{me}'s flag is down if idle", holds: is_flag_down(_, me) })
  }

  candidates.push(Statement { name: "P0 has the turn if inside", holds: has_turn(_, 0) })
  Console.print("{check(system, safety, candidates, budget: 1_000)}")

  // In that example, a process is inside while the other is waiting and has the turn.
  for me in 0..2 {
    name = "P{me} has the turn if inside while the other waits"
    candidates.push(Statement { name, holds: has_contested_turn(_, me) })
  }

  Console.print("\n--- With two stronger statements ---\n")
  Console.print("{check(system, safety, candidates, budget: 1_000)}")
}
