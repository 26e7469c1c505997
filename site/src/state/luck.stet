// The tests against luck: the one that's running, and the results that are still up to date. This
// only reads the study.
import worker
import widgets/toasts
import ../rules/finding { Finding, after_test, finding_for }
import ../rules/hunt { Hunt, Luck, Question, series_count }
import ../rules/model { Knot, KnotId }
import ../rules/probe { probe_for }
import ../rules/score { Score }
import ../rules/study { Study }
import ./session
import ./workspace { Workspace }

var results = List<Luck>()
var asked: Question? = none
pub var series_done = 0

pub live running: KnotId? = @asked?.probe.id

// The study's scores, with the verdicts that the page shows.
pub live scores = session.study.scores.map(score => after_test(score, finding(score)))

pub fn finding(score: Score) -> Finding? {
  finding_for(score, session.study, session.shuffle, @results)
}

// Every change to the rows, the folds, the knots or the undo history takes one of these calls.
spec fn leaves_study_alone() -> Bool {
  Workspace.new never called and Study.refit never called and session.record_step never called
}

pub fn start(knot: Knot) {
  claim leaves_study_alone()

  @results.retain(luck => luck.question.probe.id != knot.id)
  probe = probe_for(knot, session.study.model)
  @asked = Question { rows: session.study.rows, shuffle: session.shuffle, probe }
}

pub fn stop() { @asked = none }

fn is_current(question: Question) -> Bool { question.is_about(session.study, session.shuffle) }

task drop_outdated {
  restart on session.study.model, session.dataset, session.ignored, session.shuffle

  claim leaves_study_alone()

  @results.retain(luck => is_current(luck.question))
  if @asked is some(question) and not is_current(question) { stop() }
}

task run_test {
  restart on @asked

  claim leaves_study_alone()

  @series_done = 0
  question = copy (@asked else return)
  match await hunt_in_worker(question) {
    some(luck) => @results.push(luck)
    none => toasts.show("The test against luck couldn't be run.", kind: :error)
  }

  stop()
}

// One series can take seconds on large data. This gives none if the worker can't be loaded, or if
// the arithmetic overflows.
fn hunt_in_worker(question: Question) -> Luck? {
  var kept = try await worker.keep(() => begin(question))
  for done in 1..=series_count {
    if not await kept.run(hunt => advance(edit hunt)) { return none }
    @series_done = done
  }

  await kept.run(hunt => hunt?.result())
}

fn begin(question: Question) -> Hunt? {
  Hunt(question) catch _ { return none }
}

fn advance(edit begun: Hunt?) -> Bool {
  if edit begun is some(hunt) {
    hunt.try_next() catch _ { return false }
  }

  begun is not none
}
