// `plan --protect`, through the real main.
import server/scenarios { CommandResult, read_file_bytes, run_command, write_file }
import ./commands { Release, plan_with, refusal, with_releases }

// The usual plan for 3 drives and 34 bytes spends it all on core-1.
const audit_releases: List<Release> = [
  Release { name: "core-1", downloads: 900_000, content: "core library, v1\n" },
  Release { name: "audit-2", downloads: 40, content: "the audit trail\n" },
  Release {
    name: "toy-1",
    downloads: 3,
    content: "an old toy that is seldom fetched, and far too long for any parity in this budget\n",
  },
  Release { name: "empty-0", downloads: 1, content: "" },
]

const audit_totals = """
  releases                        4
  downloads                 900,044
  bytes in releases             115
  distinct chunks                 3
  bytes in distinct chunks      115
  drives                          3
  budget                         34

  """

test "if the usual plan protects the named releases, it's the one that's saved" with scenarios {
  spending = """
      parity                       34
      padding                       0
      unspent                       0

    strength  data+parity  chunks  lightest  heaviest  bytes  parity  padding
           2          1+2       1   900,000   900,000     17      34        0
           0          3+0       2         3        40     98       0        0

    """

  with_releases(audit_releases, () => {
    expect plan_with("--drives 3 --budget 34").exit_code == 0
    usual = read_file_bytes("p")
    write_file("p", "")
    expect plan_with("--drives 3 --budget 34 --protect core-1 --protect empty-0 --protect core-1")
      == CommandResult { stdout: audit_totals + spending }
    expect read_file_bytes("p") == usual
  })
}

test "a protected release survives the loss of any drive, in the plan and in a store"
    with scenarios {
  spending = """
      parity                       17
      padding                       1
      unspent                      16

    strength  data+parity  chunks  lightest  heaviest  bytes  parity  padding
           1          2+1       2        40   900,000     33      17        1
           0          3+0       1         3         3     82       0        0

    """

  report = """
    surviving releases: 3 of 4
    broken downloads: 3 of 900,044

    status    downloads  release
    broken            3  toy-1
    survives    900,000  core-1
    survives         40  audit-2
    survives          1  empty-0

    """

  with_releases(audit_releases, () => {
    expect plan_with("--drives 3 --budget 34 --protect audit-2")
      == CommandResult { stdout: audit_totals + spending }
    expect run_command("survivors p 1") == CommandResult { stdout: report }
    expect run_command("store p in -o st")
      == CommandResult { stdout: "releases stored: 4\nbytes on drives: 133\n" }

    lost = each(0..3)
    expect run_command("survivors p {lost}").stdout.contains("survives         40  audit-2\n")
    if each(true, false) {
      write_file("st/{lost}/data", "")
    } else {
      scenarios.remove_file("st/{lost}/data")
    }

    expect run_command("restore st audit-2") == CommandResult { stdout: "the audit trail\n" }
  })
}

fn too_small(enough: Int) -> Text {
  "the budget is too small to protect those releases and all heavier chunks: {enough} bytes would do"
}

test "if a release can't be protected, nothing is saved" with scenarios {
  (options, message) = each(
    (
      "--drives 3 --budget 34 --protect audit-3",
      "can't protect \"audit-3\": d.csv doesn't list it",
    ),
    (
      "--drives 1 --budget 1000 --protect core-1",
      "a release can't be protected with only one drive",
    ),
    ("--drives 3 --budget 10 --protect core-1", too_small(18)),
  )

  with_releases(audit_releases, () => {
    expect plan_with(options) == refusal(2, message)
    expect read_file_bytes("p") is none
    write_file("p", "an earlier plan")
    expect plan_with("--protect empty-0 {options} --protect empty-0") == refusal(2, message)
    expect read_file_bytes("p") == "an earlier plan".bytes
  })
}

test "the budget that's asked for is just enough, and has no commas to take out" with scenarios {
  with_releases(audit_releases, () => {
    write_file("in/toy-1", "x".repeat(2000))
    (options, enough) =
      each(("--drives 3 --protect audit-2", 18), ("--drives 2 --protect toy-1", 2033))
    for budget in ["0%", "{enough - 1}"] {
      expect plan_with("{options} --budget {budget}") == refusal(2, too_small(enough))
    }

    expect plan_with("{options} --budget {enough}").exit_code == 0
  })
}

test "an empty release needs neither a budget nor a second drive" with scenarios {
  with_releases(audit_releases, () => {
    options = "--drives {each(1, 3)} --budget 0"
    usual = plan_with(options)
    expect usual.exit_code == 0 and plan_with("{options} --protect empty-0") == usual
  })
}

// Each release is one chunk. On five drives, no single class of them all takes under 88 bytes.
pub const ten_releases: List<Release> = [
  Release { name: "a", downloads: 900_000, content: "a".repeat(5) },
  Release { name: "b", downloads: 400_000, content: "b".repeat(7) },
  Release { name: "c", downloads: 400_000, content: "c".repeat(5) },
  Release { name: "d", downloads: 200_000, content: "d".repeat(2) },
  Release { name: "e", downloads: 100_000, content: "e".repeat(14) },
  Release { name: "f", downloads: 70_000, content: "f".repeat(5) },
  Release { name: "g", downloads: 7000, content: "g".repeat(3) },
  Release { name: "h", downloads: 2000, content: "h".repeat(17) },
  Release { name: "i", downloads: 100, content: "i".repeat(20) },
  Release { name: "j", downloads: 1, content: "j".repeat(19) },
]

test "a budget is enough even if only several classes fit in it" with scenarios {
  with_releases(ten_releases, () => {
    expect plan_with("--drives 5 --protect j --budget {each(38, 40, 63, 86, 88)}").exit_code == 0
    expect plan_with("--drives 5 --protect j --budget 37") == refusal(2, too_small(38))
  })
}

test "that plan can be stored" with scenarios {
  summary = """
    releases                         10
    downloads                 2,079,101
    bytes in releases                97
    distinct chunks                  10
    bytes in distinct chunks         97
    drives                            5
    budget                           40
      parity                         34
      padding                         4
      unspent                         2

    strength  data+parity  chunks  lightest  heaviest  bytes  parity  padding
           2          3+2       4   200,000   900,000     19      14        2
           1          4+1       6         1   100,000     78      20        2

    """

  with_releases(ten_releases, () => {
    expect plan_with("--drives 5 --budget 40 --protect j") == CommandResult { stdout: summary }
    expect run_command("store p in -o st")
      == CommandResult { stdout: "releases stored: 10\nbytes on drives: 135\n" }
  })
}
