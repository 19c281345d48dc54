// Asks for the statements that prove two-phase commit, from 23 facts.
import invariants { Answer, Coverage, Fact, Fields, Statement, Step, System, Width, check, suggest }
import /tests/faults { ensure }
import /tests/timing { timed }

const worker_count = 3

// This is just enough for every state and step.
const budget = 313_344

type Progress = working | prepared | committed | aborted
type Decision = waiting | committed | aborted

data Worker { progress: Progress = :working, sent: Bool = false, heard: Bool = false }

data Commit {
  workers: [Worker; worker_count] = [Worker {}; worker_count],
  manager: Decision = :waiting,
  commit_message: Bool = false,
  abort_message: Bool = false,
}

fn declare(edit state: Commit, edit fields: Fields) {
  for edit worker in state.workers {
    fields.one_of(edit worker.progress, Progress.all)
    fields.flag(edit worker.sent)
    fields.flag(edit worker.heard)
  }

  fields.one_of(edit state.manager, Decision.all)
  fields.flag(edit state.commit_message)
  fields.flag(edit state.abort_message)
}

fn steps(state: Commit) -> List<Step<Commit>> {
  var all = List<Step<Commit>>()
  if state.manager == :waiting {
    aborted = Commit { ..state, manager: :aborted, abort_message: true }
    committed = Commit { ..state, manager: :committed, commit_message: true }
    all.push(Step { action: "the manager aborts", after: aborted })
    if state.workers.all(worker => worker.heard) {
      all.push(Step { action: "the manager commits", after: committed })
    }
  }

  for at, worker in state.workers {
    for (action, changed) in changes(state, worker) {
      var after = state
      after.workers[at] = changed
      all.push(Step { action: "W{at} {action}", after })
    }
  }

  all
}

fn changes(state: Commit, worker: Worker) -> List<(Text, Worker)> {
  var all = List<(Text, Worker)>()
  if state.manager == :waiting and worker.sent {
    all.push(("is heard", Worker { ..worker, heard: true }))
  }

  if worker.progress == :working {
    all.push(("prepares", Worker { ..worker, progress: :prepared, sent: true }))
    all.push(("gives up", Worker { ..worker, progress: :aborted }))
  }

  if state.commit_message {
    all.push(("commits", Worker { ..worker, progress: :committed }))
  }

  if state.abort_message {
    all.push(("aborts", Worker { ..worker, progress: :aborted }))
  }

  all
}

fn is_consistent(state: Commit) -> Bool {
  progress = state.workers.map(worker => worker.progress)
  not (progress.has(:committed) and progress.has(:aborted))
}

fn has_progress(state: Commit, at: Int, progress: Progress) -> Bool {
  state.workers[at].progress == progress
}

fn has_sent(state: Commit, at: Int) -> Bool { state.workers[at].sent }
fn is_heard(state: Commit, at: Int) -> Bool { state.workers[at].heard }
fn has_decision(state: Commit, decision: Decision) -> Bool { state.manager == decision }
fn has_commit_message(state: Commit) -> Bool { state.commit_message }
fn has_abort_message(state: Commit) -> Bool { state.abort_message }

fn facts() -> List<Fact<Commit>> {
  var all: List<Fact<Commit>> = [
    Fact { name: "commit message", holds: has_commit_message },
    Fact { name: "abort message", holds: has_abort_message },
  ]

  for decision in Decision.all {
    all.push(Fact { name: "manager is {decision.name}", holds: has_decision(_, decision) })
  }

  for at in 0..worker_count {
    all.push(Fact { name: "W{at} sent", holds: has_sent(_, at) })
    all.push(Fact { name: "W{at} heard", holds: is_heard(_, at) })
    for progress in Progress.all {
      all.push(Fact { name: "W{at} is {progress.name}", holds: has_progress(_, at, progress) })
    }
  }

  all
}

fn protocol() -> System<Commit> {
  System { fields: declare, initial: [Commit {}], step: steps }
}

fn safety() -> Statement<Commit> { Statement { name: "consistent", holds: is_consistent } }

fn is_proved_with(statements: [Statement<Commit>]) -> Bool {
  check(protocol(), safety(), statements, budget).verdict is :proved(_)
}

fn timed_answer(width: Width) -> Answer<Commit> {
  timed(
    "width {width}",
    () => suggest(protocol(), safety(), [], facts(), width, budget),
    limit: 10s,
  )
}

fn messages_agree(state: Commit) -> Bool {
  state.commit_message == (state.manager == :committed)
    and state.abort_message == (state.manager == :aborted)
}

// A third of the budget is enough if states whose messages contradict the manager are skipped.
fn prove_with_skipping() {
  system = System { ..protocol(), makes_sense: messages_agree }
  answer = suggest(system, safety(), [], facts(), 3, 102_912)
  ensure(answer.outcome is :suggested(_) and answer.report.verdict is :proved(_), "skipping")
  ensure(
    answer.report.coverage == Coverage {
      states: 49_152,
      steps: 53_760,
      skipped: 36_864,
      domain_size: 49_152,
      is_complete: true,
    },
    "what's skipped",
  )
  ensure("{answer.report}".lines()[2] == "Skipped 36,864 of those states.", "the printed count")
  ensure(suggest(system, safety(), [], facts(), 3, 102_911).outcome is :out_of_budget, "one short")
}

fn main() {
  ensure(facts().size == 23, "the facts")
  ensure(timed_answer(2).outcome is :stuck(found) and found.lookalike is none, "width 2")

  answer = timed_answer(3)
  ensure(timed_answer(4) == answer, "width 4")
  coverage = Coverage { states: 49_152, steps: 264_192, domain_size: 49_152, is_complete: true }
  ensure(answer.report.verdict is :proved(_) and answer.report.coverage == coverage, "the proof")

  suggestions = answer.suggestions()
  ensure(answer.report == check(protocol(), safety(), suggestions, budget), "the report")
  for at, each in suggestions {
    Console.print("  {each.name}")
    ensure(not is_proved_with(suggestions[..at] + suggestions[at + 1..]), "it isn't needed")
  }

  prove_with_skipping()
}
