// Audits the reports on random systems of 1,320 states in four fields, with up to 140 statements.
// That's more than two words of a BitSet, and most of the states are unreachable.
import invariants { Fields, Report, Statement, Step, System, check }
import random
import ./plain { Model }

type Wing = north | east | south

data Room { wing: Wing, floor: Int, door: Int, is_lit: Bool }

fn declare(edit room: Room, edit fields: Fields) {
  fields.number(edit room.floor, -5, 5)
  fields.one_of(edit room.wing, Wing.all)
  fields.flag(edit room.is_lit)
  fields.number(edit room.door, 1, 20)
}

fn all_rooms() -> List<Room> {
  var rooms = List<Room>()
  for wing in Wing.all {
    for floor in -5..=5 {
      for door in 1..=20 {
        for is_lit in [false, true] { rooms.push(Room { wing, floor, door, is_lit }) }
      }
    }
  }

  rooms
}

fn steps_from(room: Room, passages: Map<Room, List<Room>>) -> List<Step<Room>> {
  targets = passages.get(room) else return []
  targets.map(after => Step { action: "to door {after.door}", after })
}

fn avoids(room: Room, rooms: [Room]) -> Bool { not rooms.has(room) }

data Maze { system: System<Room>, safety: Statement<Room>, candidates: List<Statement<Room>> }

// Statement n avoids the rooms of group n. Runs start in the hall, which is in no group, and most
// passages into a group come from a later one. So statements need each other in long chains, which
// one stray passage can bring down.
fn random_maze(edit rng: random.Rng) -> Maze {
  var rooms = all_rooms(), passages = Map<Room, List<Room>>()
  rng.shuffle(edit rooms)
  count = [3, 63, 64, 65, 128, 140][rng.below(6)]
  hall = rooms[..40]
  groups = List.filled_by(count, _ => List.filled_by(2, _ => rooms[40 + rng.below(400)]))

  for _ in 0..80 {
    passages.get_or_insert(pick(edit rng, hall), []).push(pick(edit rng, hall))
  }

  for n, group in groups {
    for _ in 0..rng.below(4) {
      from = pick(edit rng, groups[(n + 1 + rng.below(30)) % count])
      passages.get_or_insert(from, []).push(pick(edit rng, group))
    }
  }

  outside = [Room { wing: :east, floor: 6, door: 1, is_lit: true }]
  for _ in 0..rng.below(4) {
    from = pick(edit rng, [hall, rooms[440..], groups[count - 1][..]][rng.below(3)])
    to = pick(edit rng, [outside[..], groups[rng.below(count)][..]][min(rng.below(4), 1)])
    passages.get_or_insert(from, []).push(to)
  }

  statements = List.filled_by(count, n => Statement<Room> {
    name: "avoids group {n}",
    holds: avoids(_, groups[n]),
  })

  var initial = copy hall[..2]
  if rng.below(8) == 0 { initial.push(pick(edit rng, groups[rng.below(count)])) }
  system = System<Room> { fields: declare, initial, step: steps_from(_, passages) }
  Maze { system, safety: statements[0], candidates: statements[1..] }
}

fn pick(edit rng: random.Rng, rooms: [Room]) -> Room { rooms[rng.below(rooms.size)] }

// Some of the rooms are in groups or in the hall, so passages lead both out of them and into them.
fn skip_rooms(edit maze: Maze, edit rng: random.Rng, count: Int) {
  rooms = all_rooms().filter(room => not maze.system.initial.has(room))
  maze.system.makes_sense = avoids(_, List.filled_by(count, _ => pick(edit rng, rooms)))
}

// Audits a complete check and one that's cut short, and returns the complete one's report.
fn audit_maze(edit rng: random.Rng, skips: Int) -> Report<Room> {
  var maze = random_maze(edit rng)
  if skips > 0 { skip_rooms(edit maze, edit rng, skips) }
  model = Model<Room>.new(maze.system, maze.safety, maze.candidates, all_rooms())
  report = check(maze.system, maze.safety, maze.candidates, model.work())
  model.audit(report, model.work())

  rng.shuffle(edit maze.candidates)
  expect check(maze.system, maze.safety, maze.candidates, model.work()) == report

  budget = rng.below(model.work())
  model.audit(check(maze.system, maze.safety, maze.candidates, budget), budget)
  report
}

test "mazes get the right report, and between them give every verdict of a complete check" {
  set_time_limit(120s)
  skips = each(0, 20)
  var rng = random.new(1), kinds = Set<Text>()
  for _ in 0..40 {
    kinds.add(match audit_maze(edit rng, skips).verdict {
      :proved(found) => if found.statements.size > 64 { "long proof" } else { "short proof" }
      :refuted(_) => "refuted"
      :too_weak(_) => "too weak"
      :leaves_domain(:reachable(_)) => "really leaves"
      :leaves_domain(_) => "may leave"
      :out_of_budget => "out of budget"
    })
  }

  expect kinds.keys().sorted()
    == ["long proof", "may leave", "really leaves", "refuted", "short proof", "too weak"]
}
