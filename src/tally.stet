// Adds up what one scene has in each match of a league.
import ./checking { Checked, Problem, ProblemKey }
import ./report

pub data CheckedMatch { number: Int, name: Text, checked: Checked }

// One problem of the league's list. A match stays in memory only while it's some finding's worst.
pub data Finding {
  worst: Problem,
  worst_match: Frozen<CheckedMatch>,
  match_count: Int,
  latest_match: Int,  // So that a match that has the problem twice counts once.
}

pub type Tally {
  pub readonly scene: Text,
  pub readonly findings: Map<ProblemKey, Finding> = Map(),
  pub readonly short_name_lines: Set<Text> = Set(),
  first_match: Frozen<CheckedMatch>? = none,
  match_count: Int = 0,
}

pub fn Tally.new(scene: Str) -> Tally { Tally { scene } }

// Adds the league's next match.
pub fn Tally.add(edit self, name: Str, take checked: Checked) {
  current = Frozen.of(CheckedMatch { number: @match_count, name, checked })
  for problem in current.checked.problems { add_problem(edit @findings, problem, current) }
  @short_name_lines.extend(report.short_name_lines(current.checked.screen))
  if @first_match is none { @first_match = current }
  @match_count += 1
}

fn add_problem(
  edit findings: Map<ProblemKey, Finding>,
  problem: Problem,
  current: Frozen<CheckedMatch>,
) {
  edit finding = findings.get_or_insert_by(problem.key(), () => {
    Finding { worst: problem, worst_match: current, match_count: 1, latest_match: current.number }
  })

  if finding.latest_match != current.number {
    finding.latest_match = current.number
    finding.match_count += 1
  }

  if problem.pixels > finding.worst.pixels {
    finding.worst = problem
    finding.worst_match = current
  }
}

// The number that one of the added matches' problems has in the list.
pub fn Tally.number_of(self, problem: Problem) -> Int {
  1 + (@findings.position(problem.key()) else panic("each problem that was added has a finding"))
}

// The matches that the list names, once each and in order, or else the first match.
pub fn Tally.matches_to_draw(self) -> List<Frozen<CheckedMatch>> {
  if @findings.is_empty() { return [@first_match else panic("a league has matches")] }

  var named = @findings.map((_, finding) => finding.worst_match)
  named.sort_by(each => each.number)
  named.dedup_by(each => each.number)
  named
}
