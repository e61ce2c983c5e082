// What earlier builds saved still opens, and the same sample still gives the same bytes.
import server/scenarios { CommandResult, read_file_bytes, remove_file, run_command, write_file }
import ./commands { Release, plan_with, with_releases }
import ./example { store_command }
import ./fixtures {
  first_format_index, first_format_plan, numbered_lines, replanned, second_format_plan,
}

test "a plan in the first format gives the reports that it always did" with scenarios {
  listing = """
    sha256,bytes,releases,weight,strength,drive
    329127fdde5281e1529f82a0a0a43102bbf2742fa36f1d64e5e12fe0dbee2db5,13569,3,2200,2,0
    81f47f6554cbafc15d967bc64e01a06272cf8671e4c571bdbbda2ad4eed5aa26,9019,2,2100,2,0
    37266efab292a24bafb3184228b09d29e6113ed6a0cde0e808647cc094f12528,1305,2,2100,2,0
    6663d8cf10df0469b08a67bd66d68d3e6c182ba0464486dc26b49c15c6cde7c5,9021,1,100,1,0
    3fd5ac48ec0d4746ec0038f623e49371e7780c7e939fcc3ab523d7a5f7295274,3541,1,100,1,1
    47b23f9eb87bcb3fdd4ca522ee00eda313c34d66c6f8998432889a1de203d021,2764,1,100,1,1
    39251c658b79ef986ed6cd0b6c60d4f42fb54e9c813eccf6c9e20138d2c4c957,5694,1,0,0,0
    effe97a918e931b28ad4a6f6aeb8c8631138edf92d4ffa066d143c43803a907d,4311,1,0,0,2

    """

  report = """
    surviving releases: 3 of 5
    broken downloads: 100 of 2,205

    status    downloads  release
    broken          100  b
    broken            0  c
    survives      1,200  é
    survives        900  a
    survives          5  empty

    """

  with_releases([], () => {
    write_file("p", first_format_plan)
    expect run_command("chunks p") == CommandResult { stdout: listing }
    expect run_command("survivors p 0 2") == CommandResult { stdout: report }
  })
}

test "a plan in the second format gives the reports that it always did" with scenarios {
  listing = """
    sha256,bytes,releases,weight,strength,drive
    81f47f6554cbafc15d967bc64e01a06272cf8671e4c571bdbbda2ad4eed5aa26,9019,3,2200,2,0
    bb6abe4316710985e99cf59e4ac09ea1128bbbebcae1c385b465226b84628bba,9874,2,2100,1,0
    2bf94092a5572daec513aa5161044c6c8438b5f5b8ea8ba82fd9e6118ab7ce59,12374,1,100,1,1
    39251c658b79ef986ed6cd0b6c60d4f42fb54e9c813eccf6c9e20138d2c4c957,5694,1,0,0,0
    effe97a918e931b28ad4a6f6aeb8c8631138edf92d4ffa066d143c43803a907d,4311,1,0,0,2

    """

  report = """
    surviving releases: 2 of 5
    broken downloads: 2,100 of 2,205

    status    downloads  release
    broken        1,200  é
    broken          900  a
    broken            0  c
    survives        100  b
    survives          5  empty

    """

  with_releases([], () => {
    write_file("p", second_format_plan)
    expect run_command("chunks p") == CommandResult { stdout: listing }
    expect run_command("survivors p 0 2") == CommandResult { stdout: report }
  })
}

test "its sample still gives the same plan, byte for byte" with scenarios {
  releases = [
    Release { name: "a", downloads: 900, content: numbered_lines(1, 4000) },
    Release { name: "b", downloads: 100, content: numbered_lines(1, 4500) },
    Release { name: "é", downloads: 1200, content: numbered_lines(1, 4000) },
    Release { name: "c", downloads: 0, content: numbered_lines(7000, 9000) },
    Release { name: "empty", downloads: 5, content: "" },
  ]

  with_releases(releases, () => {
    expect plan_with("--drives 3 --budget 150%").exit_code == 0
    expect read_file_bytes("p") == replanned
  })
}

test "a plan in the first format gives the store that it always did" with scenarios {
  with_releases([], () => {
    write_file("p", first_format_plan)
    write_file("in/a", numbered_lines(1, 5000))
    write_file("in/é", numbered_lines(1, 5000))
    write_file("in/b", "x\n" + numbered_lines(1, 6000))
    write_file("in/c", numbered_lines(7000, 9000))
    write_file("in/empty", "")
    expect run_command(store_command).exit_code == 0
    expect read_file_bytes("st/index") == first_format_index

    remove_file("st/0/data")
    remove_file("st/1/data")
    expect run_command("restore st é").stdout.bytes == read_file_bytes("in/é")
    expect run_command("restore st empty") == CommandResult {}
  })
}
