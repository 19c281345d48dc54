// What to write in place of a Set or a Deque, which a state can't hold.
import invariants { Fields, Statement, Step, System, Trace, check }
import ./shorthand { complete }

data Jobs { waiting: List<Int> = [], first_done: Int = 0 }

fn declare_jobs(edit jobs: Jobs, edit fields: Fields) {
  fields.one_of(edit jobs.waiting, [[], [1], [2], [1, 2], [2, 1]])
  fields.number(edit jobs.first_done, 0, 2)
}

fn work(jobs: Jobs) -> List<Step<Jobs>> {
  match jobs.waiting {
    [] => [Step { action: "both arrive", after: Jobs { ..jobs, waiting: [2, 1] } }]
    [first, second] if jobs.first_done == 0 => [
      Step { action: "finish", after: Jobs { waiting: [second], first_done: first } },
    ]
    else => []
  }
}

fn is_not_first(jobs: Jobs, job: Int) -> Bool { jobs.first_done != job }

test "a claim that depends on the order of a List is refuted" {
  system = System<Jobs> { fields: declare_jobs, initial: [Jobs {}], step: work }
  safety = Statement<Jobs> { name: "2 is never first", holds: is_not_first(_, 2) }
  report = check(system, safety, [], 1_000)
  expect report.coverage == complete(states: 15, steps: 5)
  expect report.verdict == :refuted(Trace {
    start: Jobs {},
    steps: [
      Step { action: "both arrive", after: Jobs { waiting: [2, 1] } },
      Step { action: "finish", after: Jobs { waiting: [1], first_done: 2 } },
    ],
  })
}

data Messages { asked: Bool = false, replied: Bool = false }

fn declare_messages(edit sent: Messages, edit fields: Fields) {
  fields.flag(edit sent.asked)
  fields.flag(edit sent.replied)
}

fn send(sent: Messages) -> List<Step<Messages>> {
  if not sent.asked {
    return [Step { action: "ask", after: Messages { ..sent, asked: true } }]
  }

  if sent.replied { return [] }
  [Step { action: "reply", after: Messages { ..sent, replied: true } }]
}

fn is_in_turn(sent: Messages) -> Bool { sent.asked or not sent.replied }

test "a set can be written as a flag for each member" {
  system = System<Messages> { fields: declare_messages, initial: [Messages {}], step: send }
  report = check(system, Statement<Messages> { name: "in turn", holds: is_in_turn }, [], 1_000)
  expect report.verdict is :proved(_) and report.coverage == complete(states: 4, steps: 3)
}

type Queue = List<Int>

fn declare_whole(edit queue: Queue, edit fields: Fields) {
  fields.one_of(edit queue, [[], [0], [1], [0, 0], [0, 1], [1, 0], [1, 1]])
}

fn declare_items(edit queue: Queue, edit fields: Fields) {
  for edit item in queue { fields.number(edit item, 0, 1) }
}

fn add_one(queue: Queue) -> List<Step<Queue>> {
  if queue.size < 2 { [Step { action: "add 1", after: queue + [1] }] } else { [] }
}

fn has_no_zero(queue: Queue) -> Bool { not queue.has(0) }
fn no_zero() -> Statement<Queue> { Statement { name: "no 0", holds: has_no_zero } }

test "a queue that grows can be declared whole" {
  system = System<Queue> { fields: declare_whole, initial: [[]], step: add_one }
  report = check(system, no_zero(), [], 1_000)
  expect report.verdict is :proved(_) and report.coverage == complete(states: 7, steps: 3)
}

test "a queue that grows can't be declared item by item" {
  system = System<Queue> { fields: declare_items, initial: [[]], step: add_one }
  expect check(system, no_zero(), [], 1_000) fails :varying_fields
}
