// These tests run the real main on a simulated machine.
import server/scenarios {
  CommandResult, check_all_or_nothing, check_concurrent, read_file_bytes, run_command,
  start_command, write_file,
}
import ./commands {
  Release, five_releases, interrupt_each_operation, plan_with, refusal, with_releases,
}
import ./example { stored_files, suspicion }
import ./fixtures { first_format_plan, second_format_plan }

const plan_command = "plan in --downloads d.csv --drives 3 --budget 12 -o p"

test "survivors refuses a drive that doesn't exist, and a file that isn't a plan" with scenarios {
  with_releases(five_releases, () => {
    expect run_command(plan_command).exit_code == 0
    drive = each(3, -1)
    expect run_command("survivors p {drive}")
      == refusal(2, "there's no drive {drive}: the plan has 0 to 2")
    expect run_command("survivors d.csv 0")
      == refusal(1, "d.csv: it isn't a plan that this version can read")
    write_file("p", "chunkguard plan {each(1, 2)}\nand then nonsense")
    expect run_command("survivors p 0") == refusal(1, "p: the plan is damaged")
  })
}

test "whenever a plan is overwritten, its report is a whole plan's, or it's refused"
    with scenarios {
  set_time_limit(120s)
  plans = [first_format_plan, second_format_plan]
  (format, command) = (each(0, 1), each("survivors p 0 2", "chunks p"))
  with_releases([], () => {
    var allowed: List<CommandResult> = [
      refusal(1, "p: the plan is damaged"),
      refusal(1, "p: it isn't a plan that this version can read"),
    ]

    for content in plans {
      write_file("p", content)
      allowed.push(run_command(command))
    }

    // A copy in progress has written nothing, a part or all of the new plan.
    for content in plans {
      for written in [0, 7, 100, content.size - 1, content.size] {
        _ = interrupt_each_operation(
          command,
          prepare: () => write_file("p", plans[format]),
          change: () => write_file("p", content[..written]),
          check: (result, changed) => {
            expect allowed.has(result)
            if changed is none {
              expect result == allowed[2 + format] and result.exit_code == 0
            }
          },
        )
      }
    }
  })
}

test "a name may have a folder or a space in it, from the plan through to the store"
    with scenarios {
  summary = """
    releases                      5
    downloads                 2,005
    bytes in releases            63
    distinct chunks               3
    bytes in distinct chunks     51
    drives                        3
    budget                       12
      parity                     12
      padding                     0
      unspent                     0

    strength  data+parity  chunks  lightest  heaviest  bytes  parity  padding
           1          2+1       2       800     1,200     24      12        0
           0          3+0       1         0         0     27       0        0

    """

  listing = """
    sha256,bytes,releases,weight,strength,drive
    7a774c9729660afa6f2a0f67f60120a010a1f802a336d8c7ad87bec0de1e7ebc,12,2,1200,1,0
    292e9256e7172afc763955062bc0b4b2ff6f842c0afd7d9c570817f9638544b2,12,1,800,1,1
    f7b094f095d35594d5c3a5d4e7b252cfc5f72273f80ee07aff33f6e8b669d356,27,1,0,0,1

    """

  report = """
    surviving releases: 4 of 5
    broken downloads: 0 of 2,005

    status    downloads  release
    broken            0  old one
    survives        800  cli-1
    survives        700  lib/zlib-1
    survives        500  lib/zlib-2
    survives          5  empty-0

    """

  releases = [
    Release { name: "lib/zlib-1", downloads: 700, content: "zlib source\n" },
    Release { name: "lib/zlib-2", downloads: 500, content: "zlib source\n" },
    Release { name: "cli-1", downloads: 800, content: "a small cli\n" },
    Release { name: "old one", downloads: 0, content: "an old tool, never fetched\n" },
    Release { name: "empty-0", downloads: 5, content: "" },
  ]

  with_releases(releases, () => {
    expect plan_with("--drives 3 --budget 25%") == CommandResult { stdout: summary }
    expect run_command("chunks p") == CommandResult { stdout: listing }
    expect run_command("survivors p 1 1") == CommandResult { stdout: report }
    expect run_command("survivors p 3") == refusal(2, "there's no drive 3: the plan has 0 to 2")

    expect run_command("store p in -o st")
      == CommandResult { stdout: "releases stored: 5\nbytes on drives: 63\n" }
    expect run_command("store p in -o st") == refusal(2, `"st/index": it already exists`)
    write_file("st/index", "not an index\n")
    expect run_command("check st") == refusal(1, "st/index: the index is damaged")

    write_file("d.csv", "release,downloads\ncli-1,800\ncli-1,5\n")
    expect plan_with("--drives 3 --budget 25%") == refusal(1, "d.csv: cli-1 is listed twice")
  })
}

test "a sample may have no releases" with scenarios {
  with_releases(five_releases, () => {
    write_file("d.csv", "release,downloads\n")
    result = run_command(plan_command)
    expect result.exit_code == 0 and result.stdout.contains("distinct chunks            0\n")
  })
}

test "a mistake in the downloads is named" with scenarios {
  with_releases(five_releases, () => {
    write_file("d.csv", "release,downloads\ncli,1\ncli,2\n")
    expect run_command(plan_command) == refusal(1, "d.csv: cli is listed twice")
    write_file("d.csv", "release,downloads\n../d.csv,1\n")
    expect run_command(plan_command)
      == refusal(1, `d.csv: "../d.csv" isn't a name inside the folder`)
    write_file("d.csv", "release,downloads\ngone,1\n")
    expect run_command(plan_command) == refusal(2, `"in/gone": no such file or folder`)
  })
}

test "an option that's out of range is refused" with scenarios {
  with_releases(five_releases, () => {
    (right, wrong) = each(("drives 3", "drives 0"), ("drives 3", "drives 257"), ("12", "lots"))
    result = run_command(plan_command.replace(right, wrong))
    expect result.exit_code == 2 and result.stdout == "" and result.stderr.contains("must be")
  })
}

test "the plan can't replace an input" with scenarios {
  with_releases(five_releases, () => {
    expect run_command(plan_command.replace("-o p", each("-o d.csv", "-o in/../in/cli")))
      == refusal(2, "--out would replace one of the inputs")
  })
}

test "whatever fails, the saved plan is the old one or the new one" with scenarios {
  with_releases(five_releases, () => {
    expect run_command(plan_command.replace("12", "0")).exit_code == 0
    check_all_or_nothing(plan_command)
  })
}

test "two runs that save the same plan act as if one ran after the other" with scenarios {
  with_releases(
    five_releases,
    () => check_concurrent(plan_command, plan_command.replace("12", "0")),
  )
}

test "a reader that goes away ends the tool with 141" with scenarios {
  with_releases(five_releases, () => {
    process = start_command(plan_command)
    process.close_output()
    expect process.wait_for_exit(1m) == 141
  })
}

// The usual plan for 3 drives and 34 bytes spends it all on core-1.
const audit_releases: List<Release> = [
  Release { name: "core-1", downloads: 900_000, content: "core library, v1\n" },
  Release { name: "audit-2", downloads: 40, content: "the audit trail\n" },
  Release {
    name: "toy-1",
    downloads: 3,
    content: "an old toy that is seldom fetched, and far too long for any parity in this budget\n",
  },
  Release { name: "empty-0", downloads: 1, content: "" },
]

const audit_totals = """
  releases                        4
  downloads                 900,044
  bytes in releases             115
  distinct chunks                 3
  bytes in distinct chunks      115
  drives                          3
  budget                         34

  """

test "if the usual plan protects the named releases, it's the one that's saved" with scenarios {
  spending = """
      parity                       34
      padding                       0
      unspent                       0

    strength  data+parity  chunks  lightest  heaviest  bytes  parity  padding
           2          1+2       1   900,000   900,000     17      34        0
           0          3+0       2         3        40     98       0        0

    """

  with_releases(audit_releases, () => {
    expect plan_with("--drives 3 --budget 34").exit_code == 0
    usual = read_file_bytes("p")
    write_file("p", "")
    expect plan_with("--drives 3 --budget 34 --protect core-1 --protect empty-0 --protect core-1")
      == CommandResult { stdout: audit_totals + spending }
    expect read_file_bytes("p") == usual
  })
}

test "a protected release survives the loss of any drive, in the plan and in a store"
    with scenarios {
  spending = """
      parity                       17
      padding                       1
      unspent                      16

    strength  data+parity  chunks  lightest  heaviest  bytes  parity  padding
           1          2+1       2        40   900,000     33      17        1
           0          3+0       1         3         3     82       0        0

    """

  report = """
    surviving releases: 3 of 4
    broken downloads: 3 of 900,044

    status    downloads  release
    broken            3  toy-1
    survives    900,000  core-1
    survives         40  audit-2
    survives          1  empty-0

    """

  with_releases(audit_releases, () => {
    expect plan_with("--drives 3 --budget 34 --protect audit-2")
      == CommandResult { stdout: audit_totals + spending }
    expect run_command("survivors p 1") == CommandResult { stdout: report }
    expect run_command("store p in -o st")
      == CommandResult { stdout: "releases stored: 4\nbytes on drives: 133\n" }

    lost = each(0..3)
    expect run_command("survivors p {lost}").stdout.contains("survives         40  audit-2\n")
    if each(true, false) {
      write_file("st/{lost}/data", "")
    } else {
      scenarios.remove_file("st/{lost}/data")
    }

    expect run_command("restore st audit-2") == CommandResult { stdout: "the audit trail\n" }
  })
}

fn too_small(enough: Int) -> Text {
  "the budget is too small to protect those releases and all heavier chunks: {enough} bytes would do"
}

test "if a release can't be protected, nothing is saved" with scenarios {
  (options, message) = each(
    (
      "--drives 3 --budget 34 --protect audit-3",
      "can't protect \"audit-3\": d.csv doesn't list it",
    ),
    (
      "--drives 1 --budget 1000 --protect core-1",
      "a release can't be protected with only one drive",
    ),
    ("--drives 3 --budget 10 --protect core-1", too_small(18)),
  )

  with_releases(audit_releases, () => {
    expect plan_with(options) == refusal(2, message)
    expect read_file_bytes("p") is none
    write_file("p", "an earlier plan")
    expect plan_with("--protect empty-0 {options} --protect empty-0") == refusal(2, message)
    expect read_file_bytes("p") == "an earlier plan".bytes
  })
}

test "the budget that's asked for is just enough, and has no commas to take out" with scenarios {
  with_releases(audit_releases, () => {
    write_file("in/toy-1", "x".repeat(2000))
    (options, enough) =
      each(("--drives 3 --protect audit-2", 18), ("--drives 2 --protect toy-1", 2033))
    for budget in ["0%", "{enough - 1}"] {
      expect plan_with("{options} --budget {budget}") == refusal(2, too_small(enough))
    }

    expect plan_with("{options} --budget {enough}").exit_code == 0
  })
}

test "an empty release needs neither a budget nor a second drive" with scenarios {
  with_releases(audit_releases, () => {
    options = "--drives {each(1, 3)} --budget 0"
    usual = plan_with(options)
    expect usual.exit_code == 0 and plan_with("{options} --protect empty-0") == usual
  })
}

// Each release is one chunk. On five drives, no single class of them all takes under 88 bytes.
const ten_releases: List<Release> = [
  Release { name: "a", downloads: 900_000, content: "a".repeat(5) },
  Release { name: "b", downloads: 400_000, content: "b".repeat(7) },
  Release { name: "c", downloads: 400_000, content: "c".repeat(5) },
  Release { name: "d", downloads: 200_000, content: "d".repeat(2) },
  Release { name: "e", downloads: 100_000, content: "e".repeat(14) },
  Release { name: "f", downloads: 70_000, content: "f".repeat(5) },
  Release { name: "g", downloads: 7000, content: "g".repeat(3) },
  Release { name: "h", downloads: 2000, content: "h".repeat(17) },
  Release { name: "i", downloads: 100, content: "i".repeat(20) },
  Release { name: "j", downloads: 1, content: "j".repeat(19) },
]

test "a budget is enough even if only several classes fit in it" with scenarios {
  with_releases(ten_releases, () => {
    expect plan_with("--drives 5 --protect j --budget {each(38, 40, 63, 86, 88)}").exit_code == 0
    expect plan_with("--drives 5 --protect j --budget 37") == refusal(2, too_small(38))
  })
}

test "that plan can be stored, and its drives are repaired unless they're suspect" with scenarios {
  summary = """
    releases                         10
    downloads                 2,079,101
    bytes in releases                97
    distinct chunks                  10
    bytes in distinct chunks         97
    drives                            5
    budget                           40
      parity                         34
      padding                         4
      unspent                         2

    strength  data+parity  chunks  lightest  heaviest  bytes  parity  padding
           2          3+2       4   200,000   900,000     19      14        2
           1          4+1       6         1   100,000     78      20        2

    """

  report = """
    drive 0: ok
    drive 1: repaired
    drive 2: ok
    drive 3: ok
    drive 4: ok

    surviving releases: 10 of 10
    broken downloads: 0 of 2,079,101

    status    downloads  release
    survives    900,000  a
    survives    400,000  b
    survives    400,000  c
    survives    200,000  d
    survives    100,000  e
    survives     70,000  f
    survives      7,000  g
    survives      2,000  h
    survives        100  i
    survives          1  j

    """

  (one, two) = ("bbbbbbbggghhhhhhhhhhhhhhhhh", "cccccddiiiiiiiiiiiiiiiiiiii")
  with_releases(ten_releases, () => {
    expect plan_with("--drives 5 --budget 40 --protect j") == CommandResult { stdout: summary }
    expect run_command("store p in -o st")
      == CommandResult { stdout: "releases stored: 10\nbytes on drives: 135\n" }

    write_file("st/1/data", two)
    write_file("st/2/data", one)
    swapped = stored_files()
    expect run_command("repair st") == suspicion([1, 2]) and stored_files() == swapped

    write_file("st/1/data", one + "kkk")
    write_file("st/2/data", two)
    lengthened = stored_files()
    expect run_command("repair st") == suspicion([1]) and stored_files() == lengthened
    expect run_command("check st")
      == CommandResult { exit_code: 4, stdout: report.replace("repaired", "damaged") }
    expect run_command("repair st --force") == CommandResult { stdout: report }

    // Exactly half of its non-zero bytes are in intact chunks.
    write_file("st/1/data", concat([one[..20], [u8(0); 7]]))
    expect run_command("repair st") == CommandResult { stdout: report }
  })
}
