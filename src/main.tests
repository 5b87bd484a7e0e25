// Command lines that are refused. The tests of whole runs are in whole_runs/, by subject.
import exec
import server/scenarios { read_file, write_file }
import ./whole_runs/workstation { run_shot, winners, with_workstation }

test "a backward range, no slots or no --frames is refused" with scenarios {
  with_workstation(() => {
    options = each("--frames 2-1 --slots 1", "--frames 1 --slots 0", "--slots 1")
    expect run_shot("{options} --render 10").exit_code == 2 and winners() == ""
  })
}

test "race slots have to be a whole number from 0 up" with scenarios {
  with_workstation(() => {
    result = run_shot("--frames 1 --slots 1 --race-slots={each("-1", "1.5", "two", "")} --render 1")
    expect result.exit_code == 2 and result.stderr.contains("race-slots") and winners() == ""
    expect run_shot("--frames 1 --slots 1 --race-slots 0 --render 1").exit_code == 0
  })
}

test "--rejects is refused before any render, without a check or a folder that can be used"
    with scenarios {
  with_workstation(() => {
    write_file("notes.txt", "mine")
    options = each(
      "--rejects review/bad",
      "--check check --rejects notes.txt",
      "--check check --rejects notes.txt/bad",
      "--check check --rejects shot",
      "--check check --rejects /tmp/another-mount",
    )
    result = run_shot("--frames 1-2 --slots 2 --render 1 {options}")
    expect result.exit_code == 2 and result.stderr.contains("--rejects")
    expect Exec.start_settings.is_empty() and read_file("notes.txt") == "mine"
  })
}
