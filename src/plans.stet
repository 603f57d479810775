// A plain way to serve each customer, which is proved to work whatever the apprentice has learned:
// wear down a sign for each sound of the word, and then write it with a lesson on every sign.
import ./apprentice { always_mean, mean_only, read_aloud }
import ./conventions { Mark, Tablet, has_shrunk, is_progress, teaches }
import ./customers { Customer, customers, is_drawn, signs_after }
import ./game { Game, Move, is_plain_letter, is_writable, max_new_lessons }
import ./language { Word }
import ./signs { Role, Sign, Value }

data Drill { word: Word, marks: List<Mark> }

// Short words, any three of which wear a sign down into a letter.
data Course { sign: Sign, drills: List<Drill> }

data Plan {
  courses: List<Course>,
  answer: List<Mark>,
  lessons: List<Mark>,  // The marks of the answer that no course covers.
}

fn with_lesson(sign: Sign, role: Role) -> Mark { Mark { sign, lesson: role } }

// The first customers come before every sound has a sign, but two lessons are enough for each.
const first_answers: List<List<Mark>> = [
  [with_lesson(:ox, :picture)],
  [with_lesson(:fish, :whole_sound), with_lesson(:star, :whole_sound)],
  [with_lesson(:woman, :whole_sound), with_lesson(:star, :whole_sound)],
  [with_lesson(:fish, :whole_sound), with_lesson(:jar, :hint)],
]

fn spelled(word: Word, signs: [Sign]) -> List<Mark> {
  word.sounds.bytes.map(sound => {
    sign = signs.first_where(sign => sign.word.sounds[0] == sound) else panic("a sound has no sign")
    with_lesson(sign, :first_sound)
  })
}

fn course_for(sign: Sign, signs: [Sign]) -> Course {
  drills = Word.all
    .filter(word => word.sounds.size == 2 and not word.has_twin())
    .map(word => Drill { word, marks: spelled(word, signs) })
    .filter(drill => drill.marks.any(mark => mark.sign == sign))
  Course { sign, drills }
}

fn plan_for(served: Size) -> Plan {
  if first_answers.get(served) is some(answer) {
    return Plan { courses: [], answer, lessons: answer }
  }

  (word, signs) = (customers[served].wants, signs_after(served))
  letters = spelled(word, signs)
  var lessons = List<Mark>()
  if word.has_twin() {
    hint = signs.first_where(sign => sign.word.kind == word.kind) else panic("a kind has no sign")
    lessons.push(with_lesson(hint, :hint))
  }

  Plan {
    courses: letters.map(mark => course_for(mark.sign, signs)),
    answer: letters + lessons,
    lessons,
  }
}

// The signs can be drawn by then, and they say the word whatever she has learned.
spec fn is_sure(marks: [Mark], word: Word, served: Size) -> Bool {
  opaque
  (every mark in marks { is_drawn(served, mark.sign) })
    and every past: List<Tablet> { mean_only(past, marks, word) }
}

spec fn is_good_drill(drill: Drill, sign: Sign, served: Size) -> Bool {
  drill.marks.size <= 2
    and drill.marks.has(with_lesson(sign, :first_sound))
    and is_sure(drill.marks, drill.word, served)
}

spec fn is_good_course(course: Course, served: Size) -> Bool {
  opaque
  course.drills is [a, b, c, ..]
    and a.word != b.word
    and a.word != c.word
    and b.word != c.word
    and every drill in course.drills { is_good_drill(drill, course.sign, served) }
}

spec fn is_good_plan(plan: Plan, customer: Customer, served: Size) -> Bool {
  opaque
  plan.lessons.size <= (if customer.needs_letters { 0 } else { 2 })
    and (every mark in plan.answer {
      plan.lessons.has(mark)
        or any course in plan.courses { mark == with_lesson(course.sign, :first_sound) }
    })
    and (every course in plan.courses { is_good_course(course, served) })
    and is_sure(plan.answer, customer.wants, served)
}

fn check_marks(marks: [Mark], word: Word, served: Size) -> Bool {
  claim if result { is_sure(marks, word, served) }

  signs = signs_after(served)
  marks.all(mark => signs.has(mark.sign)) and always_mean(marks, word)
}

fn check_course(course: Course, served: Size) -> Bool {
  claim if result { is_good_course(course, served) }

  [a, b, c, ..] = course.drills else return false
  a.word != b.word and a.word != c.word and b.word != c.word and course.drills.all(drill => {
    drill.marks.size <= max_new_lessons
      and drill.marks.has(with_lesson(course.sign, :first_sound))
      and check_marks(drill.marks, drill.word, served)
  })
}

fn check_plan(plan: Plan, customer: Customer, served: Size) -> Bool {
  claim if result { is_good_plan(plan, customer, served) }

  plan.lessons.size <= (if customer.needs_letters { 0 } else { max_new_lessons })
    and plan.answer.all(
      mark => plan.lessons.has(mark)
        or plan.courses.any(course => mark == with_lesson(course.sign, :first_sound))
    )
    and plan.courses.all(course => check_course(course, served))
    and check_marks(plan.answer, customer.wants, served)
}

// A plan for each customer in turn.
type Playbook { plans: List<Plan> }
  claim @plans.size == customers.size
    and every served, plan in @plans { is_good_plan(plan, customers[served], served) }

fn Playbook.new() -> Playbook {
  var plans = List<Plan>()
  for served, customer in customers {
    plan = plan_for(served)
    if not check_plan(plan, customer, served) { panic("a player could get stuck at this customer") }
    plans.push(plan)
  }

  Playbook { plans }
}

// The build works this out, so it stops if a change to the story leaves a customer with no plan.
const playbook = Playbook.new()

// A drill that she still has something to learn from, or else the answer. A sign is a letter once
// none of its drills would teach her anything, and a letter's lesson isn't a new one.
fn Plan.next_move(self, game: Game) -> Move {
  proved require game.customer() is some(customer) and is_good_plan(self, customer, game.served())
  claim game.accepts(result)

  for at, course in @courses {
    invariant every done in @courses[..at] { has_shrunk(game.past(), done.sign) }

    prove is_good_course(course, game.served())
    letter = Value { sign: course.sign, role: :first_sound }
    if course.drills.first_where(drill => is_progress(game.past(), letter, drill.word))
        is some(drill) {
      prove is_good_drill(drill, course.sign, game.served())
      prove mean_only(game.past(), drill.marks, drill.word)
      prove is_writable(game, drill.marks)
      prove if read_aloud(game.past(), drill.marks) returns :understood(reading) {
        reading.values.has(letter)
      }

      return :practice(drill.word, drill.marks)
    }

    prove every drill in course.drills { not teaches(game.past(), letter, drill.word) }
    prove has_shrunk(game.past(), course.sign)
  }

  prove every mark in @answer { @lessons.has(mark) or is_plain_letter(game.past(), mark) }
  prove is_writable(game, @answer)
  :write(@answer)
}

fn Playbook.next_move(self, game: Game) -> Move {
  require game.customer() is not none
  claim game.accepts(result)

  @plans[game.served()].next_move(game)
}

// The next step of the plan for the customer who is waiting.
pub fn next_move(game: Game) -> Move {
  require game.customer() is not none
  claim game.accepts(result)

  playbook.next_move(game)
}
