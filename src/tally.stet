// Adds up what one scene has in each match of a league.
import ./checking { Checked, Problem, ProblemKey }
import ./report

pub data CheckedMatch { number: Int, name: Text, checked: Checked }

// One problem of the league's list. A match stays in memory only while it's some finding's worst.
pub data Finding {
  worst: Problem,
  worst_match: Frozen<CheckedMatch>,
  match_count: Size,
  latest_match: Int,  // So that a match that has the problem twice counts once.
}

pub type Tally {
  pub readonly scene: Text,
  pub readonly findings: Map<ProblemKey, Finding> = Map(),
  pub readonly short_name_lines: Set<Text> = Set(),
  first_match: Frozen<CheckedMatch>? = none,
  match_count: Int = 0,
  pub readonly added: ProofOnly<List<CheckedMatch>> = proof_only([]),
}
  claim @added.size == @match_count and every at, each in @added { each.number == at }
  claim every _, finding in @findings { finding.latest_match < @match_count }

  // Each problem of each match has a finding, whose line is at least as bad.
  claim every each in @added {
    every problem in each.checked.problems { covers(@findings, problem) }
  }

  // Each finding's line is a real problem of the match that it names.
  claim every key, finding in @findings {
    finding.is_real(key)
      and @added.get(finding.worst_match.number) is some(named)
      and identical(named, finding.worst_match.value)
  }

  // It counts exactly the matches that have the problem.
  claim every key, finding in @findings {
    finding.match_count == @added.count(each => has_key(each.checked.problems, key))
  }

  // The short-name lines are exactly those that some match has.
  claim every line: Text {
    @short_name_lines.has(line) == any each in @added {
      report.expected_short_name_lines(each.checked.screen).has(line.bytes)
    }
  }

spec fn covers(findings: Map<ProblemKey, Finding>, problem: Problem) -> Bool {
  findings.get(problem.key()) is some(finding) and problem.pixels <= finding.worst.pixels
}

spec fn Finding.is_real(self, key: ProblemKey) -> Bool {
  @worst.key() == key and @worst_match.checked.problems.has(@worst)
}

spec fn has_key(problems: [Problem], key: ProblemKey) -> Bool {
  any problem in problems { problem.key() == key }
}

pub fn Tally.new(scene: Str) -> Tally { Tally { scene } }

// Whether this is the earlier tally with one more match.
pub spec fn Tally.follows(self, earlier: Tally, name: Str, checked: Checked) -> Bool {
  @scene == earlier.scene
    and identical(
      @added,
      earlier.added + [CheckedMatch { number: earlier.match_count, name, checked }],
    )
}

// Adds the league's next match.
pub fn Tally.add(edit self, name: Str, take checked: Checked) {
  claim @follows(old self, name, checked)

  current = Frozen.of(CheckedMatch { number: @match_count, name, checked })
  add_problems(edit @findings, current)
  @short_name_lines.extend(report.short_name_lines(current.checked.screen))
  @added = proof_only(@added + [current.value])
  if @first_match is none { @first_match = current }
  @match_count += 1
}

fn add_problems(edit findings: Map<ProblemKey, Finding>, current: Frozen<CheckedMatch>) {
  proved require every _, finding in findings { finding.latest_match < current.number }
  claim every key: ProblemKey {
    is_updated((old findings).get(key), findings.get(key), key, current, current.checked.problems)
  }

  for at, problem in current.checked.problems {
    invariant every key: ProblemKey {
      is_updated(
        (old findings).get(key),
        findings.get(key),
        key,
        current,
        current.checked.problems[..at],
      )
    }

    add_problem(edit findings, problem, current)
  }
}

// What some of the current match's problems do to one key's finding.
spec fn is_updated(
  earlier: Finding?,
  later: Finding?,
  key: ProblemKey,
  current: Frozen<CheckedMatch>,
  problems: [Problem],
) -> Bool {
  if not has_key(problems, key) { return identical(later, earlier) }

  finding = later else return false
  is_new = identical(finding.worst_match, current) and finding.is_real(key)
  is_kept = earlier is some(had)
    and finding.worst == had.worst
    and identical(finding.worst_match, had.worst_match)
  (is_new or is_kept)
    and finding.latest_match == current.number
    and finding.match_count == (earlier?.match_count else 0) + 1
    and (earlier is not some(had) or had.worst.pixels <= finding.worst.pixels)
    and every problem in problems {
      problem.key() != key or problem.pixels <= finding.worst.pixels
    }
}

fn add_problem(
  edit findings: Map<ProblemKey, Finding>,
  problem: Problem,
  current: Frozen<CheckedMatch>,
) {
  edit finding = findings.get_or_insert_by(problem.key(), () => {
    Finding { worst: problem, worst_match: current, match_count: 1, latest_match: current.number }
  })

  if finding.latest_match != current.number {
    finding.latest_match = current.number
    finding.match_count += 1
  }

  if problem.pixels > finding.worst.pixels {
    finding.worst = problem
    finding.worst_match = current
  }
}

// The number that one of the added matches' problems has in the list.
pub fn Tally.number_of(self, problem: Problem) -> Int {
  1 + (@findings.position(problem.key()) else panic("each problem that was added has a finding"))
}

// The matches that the list names, once each and in order, or else the first match.
pub fn Tally.matches_to_draw(self) -> List<Frozen<CheckedMatch>> {
  if @findings.is_empty() { return [@first_match else panic("a league has matches")] }

  var named = @findings.map((_, finding) => finding.worst_match)
  named.sort_by(each => each.number)
  named.dedup_by(each => each.number)
  named
}
