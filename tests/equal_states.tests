// Two Sets are equal whatever their order, but a loop over them can list the same steps in
// different orders. So a step's position only means something in the state where it was noted.
import invariants { Fields, Statement, Step, System, check }

data Jobs { waiting: Set<Int>, finished: Int = 0 }

fn declare(edit jobs: Jobs, edit fields: Fields) {
  fields.one_of(edit jobs.waiting, [Set(), Set.of([1]), Set.of([2]), Set.of([1, 2])])
  fields.number(edit jobs.finished, 0, 2)
}

// Job 2 arrives before job 1, which isn't the order in which they're declared.
fn steps(jobs: Jobs) -> List<Step<Jobs>> {
  if jobs.waiting.is_empty() {
    return [Step { action: "both arrive", after: Jobs { ..jobs, waiting: Set.of([2, 1]) } }]
  }

  jobs.waiting.map(job => {
    after = Jobs { waiting: jobs.waiting.difference(Set.of([job])), finished: job }
    Step { action: "finish {job}", after }
  })
}

fn has_not_finished(jobs: Jobs, job: Int) -> Bool { jobs.finished != job }

test "a path ends in the failure, though equal states list their steps in different orders" {
  job = each(1, 2)
  system = System<Jobs> { fields: declare, initial: [Jobs { waiting: Set() }], step: steps }
  safety = Statement<Jobs> { name: "never finishes", holds: has_not_finished(_, job) }
  :refuted(path) = check(system, safety, [], 100).verdict else panic("not refuted")
  expect path.steps.map(step => step.action) == ["both arrive", "finish {job}"]
  expect path.end().finished == job
}
