// Generated runs, whose whole output is audited against the rules.
import server/scenarios
import ../audit
import ../main { run_audited, with_tool }

test "what's printed keeps the rules, going by the traces alone" (seed: u64) with scenarios {
  with_tool(() => { _ = run_audited(audit.random_case(seed)) })
}

test "the audited runs reach each kind of report" with scenarios {
  with_tool(() => {
    verdicts = List.filled_by(150, seed => run_audited(audit.random_case(u64(seed))))
    for kind in audit.Verdict.all { expect verdicts.count(each => each == kind) >= 5 }
  })
}

test "what's printed for sampled traces keeps the same rules" (seed: u64) with scenarios {
  with_tool(() => { _ = run_audited(audit.random_sampled_case(seed)) })
}

test "the audited runs of sampled traces reach each kind of report" with scenarios {
  with_tool(() => {
    verdicts = List.filled_by(300, seed => run_audited(audit.random_sampled_case(u64(seed))))
    for kind in audit.Verdict.all { expect verdicts.count(each => each == kind) >= 5 }
  })
}

test "what's printed with pins keeps the same rules" (seed: u64) with scenarios {
  with_tool(() => { _ = run_audited(audit.random_pinned_case(seed)) })
}

test "the audited runs with pins reach each kind of report" with scenarios {
  with_tool(() => {
    verdicts = List.filled_by(600, seed => run_audited(audit.random_pinned_case(u64(seed))))
    for kind in audit.Verdict.all { expect verdicts.count(each => each == kind) >= 5 }
  })
}

test "what's printed keeps the same rules whenever the traces start" (seed: u64) with scenarios {
  case = each(audit.random_case(seed), audit.random_sampled_case(seed))
  with_tool(() => { _ = run_audited(audit.with_new_starts(case, seed)) })
}
