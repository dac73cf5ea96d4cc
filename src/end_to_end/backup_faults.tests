// What --backup keeps when a file is read-only, the disk fails or another program gets in between.
import file_details
import sim
import server/scenarios {
  CommandResult, main_host, power_loss, read_file, run_command, set_disk_fault, write_file,
}
import ../image
import ../main { failure, with_tool, without_report }
import ./fixtures { earlier_backup, old_registers, stairs }

const copy_note = "last.hex now holds the registers from before this run\n"

// Pauses a run before one of its file operations, and does something else meanwhile.
fn interrupt_backup(meanwhile: concurrent fn()) -> CommandResult {
  operation = each(1..=60)
  (result, interruption) = sim.pause_at_file_operation(
    operation,
    1m,
    () => run_command("--backup last.hex tight old.hex"),
    _ => meanwhile(),
  )

  if operation == 60 { expect interruption is none }  // So no operation was left out.
  result
}

test "a read-only register file doesn't cost the backup" with scenarios {
  earlier: Text? = each(none, earlier_backup)
  with_tool(() => {
    if earlier is some(contents) { write_file("last.hex", contents) }
    file_details.chmod("old.hex", 0o444)

    result = run_command("--backup last.hex tight old.hex")
    expect read_file("old.hex") == old_registers and read_file("last.hex") == earlier
    expect result.stdout.contains("\nEvery level is within one code.")
    expect without_report(result)
      == failure(3, "can't write the registers: \"old.hex\": access is denied")
  })
}

test "no permissions can cost the backup, unless the registers are replaced" with scenarios {
  set_time_limit(120s)

  (file_mode, folder_mode) = (each(0o644, 0o600, 0o444, 0o400, 0o466), each(0o755, 0o555))
  with_tool(() => {
    write_file("last.hex", earlier_backup)
    write_file("panel/old.hex", old_registers)
    file_details.make_symlink("panel/old.hex", "link")
    file_details.chmod("panel/old.hex", file_mode)
    file_details.chmod("panel", folder_mode)

    name = each("panel/old.hex", "link")
    result = run_command("--backup last.hex tight {name}")
    if (file_mode & folder_mode & 0o200) != 0 {
      expect result.exit_code == 0 and read_file("last.hex") == old_registers
    } else {
      expect result.exit_code == 3 and read_file("last.hex") == earlier_backup
      expect read_file("panel/old.hex") == old_registers
      expect result.stderr.ends_with("can't write the registers: \"{name}\": access is denied\n")
    }
  })
}

test "a save that fails after the backup says what the backup holds" with scenarios {
  with_tool(() => {
    set_disk_fault(:error_after(2))  // The backup syncs its file and then its folder.
    result = run_command("--backup last.hex tight old.hex")
    set_disk_fault(:ok)

    expect read_file("old.hex") == old_registers and read_file("last.hex") == old_registers
    expect result.exit_code == 3
    expect result.stderr.starts_with("gamma-knots: can't write the registers: ")
    expect result.stderr.ends_with("; {copy_note}")
  })
}

test "whichever call fails, the message ends with the copy just when it's there" with scenarios {
  set_time_limit(300s)

  calls_before = each(0..=90)
  with_tool(() => {
    write_file("last.hex", earlier_backup)
    main_host().edit_disk(disk => { disk.failing_calls = [calls_before] })
    result = run_command("--backup last.hex tight old.hex")
    unmet = main_host().edit_disk(disk => replace(edit disk.failing_calls, []))
    if calls_before == 90 { expect not unmet.is_empty() }  // So no call was left out.

    has_copy = read_file("last.hex") == old_registers
    expect has_copy
      or (read_file("last.hex") == earlier_backup and read_file("old.hex") == old_registers)
    expect result.stderr.ends_with("; {copy_note}") == (has_copy and result.exit_code != 0)
  })
}

test "whatever fails, the old registers are whole in one of the two files" with scenarios {
  set_time_limit(300s)  // Each fault runs a whole search.

  // These share the faults out, as they do in saving.tests.
  left_out: sim.FaultKind = each(:error, :power_loss, :torn_power_loss)
  with_tool(() => {
    write_file("last.hex", earlier_backup)
    result = simulate(except: [left_out], () => run_command("--backup last.hex tight old.hex"))
    power_loss()

    (now, last) = (read_file("old.hex") else "", read_file("last.hex"))
    if now == old_registers {
      expect result.exit_code != 0 and (last == earlier_backup or last == old_registers)
    } else {
      expect image.is_image(now) and last == old_registers
    }
  })
}

test "running a command twice at once doesn't cost the backup" with scenarios {
  set_time_limit(300s)

  with_tool(() => {
    first = interrupt_backup(() => {
      expect run_command("--backup last.hex tight old.hex").exit_code == 0
    })

    expect first.exit_code == 0 and read_file("last.hex") == old_registers
    expect (read_file("old.hex") else "").ends_with("63FE 62C0\n")
  })
}

test "measurements that are put in the register file during the backup are kept" with scenarios {
  set_time_limit(300s)

  with_tool(() => {
    result = interrupt_backup(() => {
      if read_file("last.hex") is none {
        write_file("old.hex", stairs())
        write_file("was-changed", "")
      }
    })

    if read_file("was-changed") is none {
      expect result.exit_code == 0 and read_file("last.hex") == old_registers
    } else {
      expect result.exit_code == 2 and read_file("old.hex") == stairs()
      expect (read_file("last.hex") else old_registers) == old_registers
      expect result.stderr.ends_with(copy_note) == (read_file("last.hex") is not none)
    }
  })
}
