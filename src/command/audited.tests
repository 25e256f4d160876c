// Generated runs, whose whole output is audited against the rules.
import server/scenarios
import ../audit
import ../main { run_audited, with_tool }

// It takes this many runs of a kind to reach each kind of report a few times.
table Kind | run_count: Size {
  ordinary | 150
  sampled  | 300
  pinned   | 600
}

fn Kind.case(self, seed: u64) -> audit.Case {
  match self {
    :ordinary => audit.random_case(seed)
    :sampled => audit.random_sampled_case(seed)
    :pinned => audit.random_pinned_case(seed)
  }
}

test "what's printed keeps the rules, going by the traces alone" (seed: u64) with scenarios {
  with_tool(() => {
    for kind in Kind.all { _ = run_audited(kind.case(seed)) }
  })
}

test "the audited runs reach each kind of report" with scenarios {
  kind = each(Kind.all)
  with_tool(() => {
    verdicts = List.filled_by(kind.run_count, seed => run_audited(kind.case(u64(seed))))
    for verdict in audit.Verdict.all { expect verdicts.count(each => each == verdict) >= 5 }
  })
}

test "what's printed keeps the same rules whenever the traces start" (seed: u64) with scenarios {
  case = each(audit.random_case(seed), audit.random_sampled_case(seed))
  with_tool(() => { _ = run_audited(audit.with_new_starts(case, seed)) })
}
