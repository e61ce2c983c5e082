// The command line, and the files that it names.
import server/scenarios {
  CommandResult, check_all_or_nothing, check_concurrent, run_command, start_command, write_file,
}
import ./commands {
  Release, five_releases, interrupt_each_operation, plan_with, refusal, with_releases,
}
import ./fixtures { first_format_plan, second_format_plan }

const plan_command = "plan in --downloads d.csv --drives 3 --budget 12 -o p"

test "survivors refuses a drive that doesn't exist, and a file that isn't a plan" with scenarios {
  with_releases(five_releases, () => {
    expect run_command(plan_command).exit_code == 0
    drive = each(3, -1)
    expect run_command("survivors p {drive}")
      == refusal(2, "there's no drive {drive}: the plan has 0 to 2")
    expect run_command("survivors d.csv 0")
      == refusal(1, "d.csv: it isn't a plan that this version can read")
    write_file("p", "chunkguard plan {each(1, 2)}\nand then nonsense")
    expect run_command("survivors p 0") == refusal(1, "p: the plan is damaged")
  })
}

test "whenever a plan is overwritten, its report is a whole plan's, or it's refused"
    with scenarios {
  set_time_limit(120s)
  plans = [first_format_plan, second_format_plan]
  (format, command) = (each(0, 1), each("survivors p 0 2", "chunks p"))
  with_releases([], () => {
    var allowed: List<CommandResult> = [
      refusal(1, "p: the plan is damaged"),
      refusal(1, "p: it isn't a plan that this version can read"),
    ]

    for content in plans {
      write_file("p", content)
      allowed.push(run_command(command))
    }

    // A copy in progress has written nothing, a part or all of the new plan.
    for content in plans {
      for written in [0, 7, 100, content.size - 1, content.size] {
        _ = interrupt_each_operation(
          command,
          prepare: () => write_file("p", plans[format]),
          change: () => write_file("p", content[..written]),
          check: (result, changed) => {
            expect allowed.has(result)
            if changed is none {
              expect result == allowed[2 + format] and result.exit_code == 0
            }
          },
        )
      }
    }
  })
}

test "a name may have a folder or a space in it, from the plan through to the store"
    with scenarios {
  summary = """
    releases                      5
    downloads                 2,005
    bytes in releases            63
    distinct chunks               3
    bytes in distinct chunks     51
    drives                        3
    budget                       12
      parity                     12
      padding                     0
      unspent                     0

    strength  data+parity  chunks  lightest  heaviest  bytes  parity  padding
           1          2+1       2       800     1,200     24      12        0
           0          3+0       1         0         0     27       0        0

    """

  listing = """
    sha256,bytes,releases,weight,strength,drive
    7a774c9729660afa6f2a0f67f60120a010a1f802a336d8c7ad87bec0de1e7ebc,12,2,1200,1,0
    292e9256e7172afc763955062bc0b4b2ff6f842c0afd7d9c570817f9638544b2,12,1,800,1,1
    f7b094f095d35594d5c3a5d4e7b252cfc5f72273f80ee07aff33f6e8b669d356,27,1,0,0,1

    """

  report = """
    surviving releases: 4 of 5
    broken downloads: 0 of 2,005

    status    downloads  release
    broken            0  old one
    survives        800  cli-1
    survives        700  lib/zlib-1
    survives        500  lib/zlib-2
    survives          5  empty-0

    """

  releases = [
    Release { name: "lib/zlib-1", downloads: 700, content: "zlib source\n" },
    Release { name: "lib/zlib-2", downloads: 500, content: "zlib source\n" },
    Release { name: "cli-1", downloads: 800, content: "a small cli\n" },
    Release { name: "old one", downloads: 0, content: "an old tool, never fetched\n" },
    Release { name: "empty-0", downloads: 5, content: "" },
  ]

  with_releases(releases, () => {
    expect plan_with("--drives 3 --budget 25%") == CommandResult { stdout: summary }
    expect run_command("chunks p") == CommandResult { stdout: listing }
    expect run_command("survivors p 1 1") == CommandResult { stdout: report }
    expect run_command("survivors p 3") == refusal(2, "there's no drive 3: the plan has 0 to 2")

    expect run_command("store p in -o st")
      == CommandResult { stdout: "releases stored: 5\nbytes on drives: 63\n" }
    expect run_command("store p in -o st") == refusal(2, `"st/index": it already exists`)
    write_file("st/index", "not an index\n")
    expect run_command("check st") == refusal(1, "st/index: the index is damaged")

    write_file("d.csv", "release,downloads\ncli-1,800\ncli-1,5\n")
    expect plan_with("--drives 3 --budget 25%") == refusal(1, "d.csv: cli-1 is listed twice")
  })
}

test "a sample may have no releases" with scenarios {
  with_releases(five_releases, () => {
    write_file("d.csv", "release,downloads\n")
    result = run_command(plan_command)
    expect result.exit_code == 0 and result.stdout.contains("distinct chunks            0\n")
  })
}

test "a mistake in the downloads is named" with scenarios {
  with_releases(five_releases, () => {
    write_file("d.csv", "release,downloads\ncli,1\ncli,2\n")
    expect run_command(plan_command) == refusal(1, "d.csv: cli is listed twice")
    write_file("d.csv", "release,downloads\n../d.csv,1\n")
    expect run_command(plan_command)
      == refusal(1, `d.csv: "../d.csv" isn't a name inside the folder`)
    write_file("d.csv", "release,downloads\ngone,1\n")
    expect run_command(plan_command) == refusal(2, `"in/gone": no such file or folder`)
  })
}

test "an option that's out of range is refused" with scenarios {
  with_releases(five_releases, () => {
    (right, wrong) = each(("drives 3", "drives 0"), ("drives 3", "drives 257"), ("12", "lots"))
    result = run_command(plan_command.replace(right, wrong))
    expect result.exit_code == 2 and result.stdout == "" and result.stderr.contains("must be")
  })
}

test "the plan can't replace an input" with scenarios {
  with_releases(five_releases, () => {
    expect run_command(plan_command.replace("-o p", each("-o d.csv", "-o in/../in/cli")))
      == refusal(2, "--out would replace one of the inputs")
  })
}

test "whatever fails, the saved plan is the old one or the new one" with scenarios {
  with_releases(five_releases, () => {
    expect run_command(plan_command.replace("12", "0")).exit_code == 0
    check_all_or_nothing(plan_command)
  })
}

test "two runs that save the same plan act as if one ran after the other" with scenarios {
  with_releases(
    five_releases,
    () => check_concurrent(plan_command, plan_command.replace("12", "0")),
  )
}

test "a reader that goes away ends the tool with 141" with scenarios {
  with_releases(five_releases, () => {
    process = start_command(plan_command)
    process.close_output()
    expect process.wait_for_exit(1m) == 141
  })
}
