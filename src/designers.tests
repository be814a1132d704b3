import io
import server/scenarios { run_command, start_command, wait }
import ./scenes { as_designer, start_daemon, with_store }

with scenarios

fn count_after(report: Str, label: Str) -> Int {
  line = report.lines().first_where(found => found.contains(label)) else panic("no {label}")
  line.cut_last(' ').1?.to_int() else panic("no count in {line}")
}

test "designers who race the sweeper get every drawing back within the grace period" {
  set_time_limit(120s)
  with_store(() => {
    _ = start_daemon(interval: 500ms)
    reply = run_command("simulate store --designers 3 --duration 15s --seed {each(1, 2)}")
    expect reply.exit_code == 0
    expect count_after(reply.stdout, "back from quarantine") > 0
    expect count_after(reply.stdout, "already deleted") == 0
  })
}

test "designers who race deletions lose nothing that's in use" {
  set_time_limit(120s)
  with_store(() => {
    _ = start_daemon(interval: 100ms, grace: 0s)
    reply = run_command("simulate store --designers 3 --duration 15s --seed {each(1, 2)}")
    expect reply.exit_code == 0 and count_after(reply.stdout, "already deleted") > 0
  })
}

test "designers notice a drawing that's lost or replaced" {
  is_lost = each(true, false)
  with_store(() => {
    simulation = start_command("simulate store --designers 1 --duration 10s")
    wait(2s)
    as_designer(
      () => for name in io.list_names("store/glyphs") {
        if is_lost {
          io.remove("store/glyphs/{name}")
        } else {
          io.save("store/glyphs/{name}", "end")
        }
      }
    )

    expect simulation.wait_for_exit(1m) == 1
    expect simulation.stderr().contains(if is_lost { "missing" } else { "saved last" })
  })
}
