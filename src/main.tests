// These tests run the real main on a simulated machine.
import server/scenarios { CommandResult, check_all_or_nothing, read_file, run_command, write_file }

fn with_tool(scene: fn()) {
  files = [("v1", "Hem 2 cm.\n"), ("v2", "Hem 3 cm.\n")]
  scenarios.run(main, autostart: false, files: files.map(x => (x.0, x.1.bytes)), scene)
}

test "the marked document is printed, or saved" with scenarios {
  with_tool(() => {
    printed = run_command("compare v1 v2")
    expect printed.exit_code == 0 and printed.stdout.contains("Hem [del: 2 cm][ins: 3 cm]")
    expect run_command("compare v1 v2 -o marked") == CommandResult {}
    expect read_file("marked") == printed.stdout
    expect run_command("compare v1 v2 --html").stdout.contains("<ins><mark>3 cm</mark></ins>")
  })
}

test "the page is saved when a footer comes among a chart's rows" with scenarios {
  with_tool(() => {
    chart = "SHIRT\n\nPOM\tS\tM\nChest\t52\t54\n\t\t\n"
    write_file("old.txt", "{chart}Hem\t50\t51\n")
    write_file("new.txt", "{chart}Style 4471\t2027-01-05\tPage 1 of 2\n\t\t\nHem\t50\t53\n")
    expect run_command("compare old.txt new.txt").stdout == """
      CHANGED QUANTITIES AND COLOR CODES
      [!1] Number changed: 51 → 53
           SHIRT, line 8: Hem, M

      Old: old.txt
      New: new.txt
      Paragraphs: 1 edited, 1 added, 0 deleted, 0 moved.
      Key: [del: deleted] [ins: inserted] [!1] is listed above, [was 3.] is only renumbered

      ======== MARKED INSTRUCTIONS ========

      SHIRT

      POM S M
      Chest 52 54
      [ins: Style 4471 2027-01-05 Page 1 of 2]
      Hem 50 [del: 51][ins: 53][!1]

      """
    expect run_command("compare old.txt new.txt --html -o marked.html") == CommandResult {}
    page = read_file("marked.html") else panic("no page")
    expect page.count("<tr id='change-") == 1 and page.count("id='flag-") == 1
    expect page.contains("<td><del>51</del></td><td><mark>53</mark></td>")
    expect page.contains("<td>SHIRT, line 8<br><small>Hem, M</small>")
    expect page.contains("<tr class='inserted'><td><ins>Style 4471 </ins></td>")
  })
}

test "either version comes back out of a marked document" with scenarios {
  with_tool(() => {
    expect run_command("compare v1 v2 -o marked") == CommandResult {}
    expect run_command("old marked") == CommandResult { stdout: "Hem 2 cm.\n" }
    expect run_command("new marked") == CommandResult { stdout: "Hem 3 cm.\n" }
    expect run_command("old v1") == CommandResult {
      exit_code: 2,
      stderr: "redline: \"v1\": it isn't a marked document in text form\n",
    }
  })
}

test "a move is found in a file from Windows, and its new version comes back" with scenarios {
  with_tool(() => {
    write_file(
      "old.txt",
      "SEWING\n\n1. Attach care label 10 cm above hem.\n2. Join the shoulders with a four-thread overlock and\n   press the seams toward the back.\n3. Close the side seams.\n4. Hem the bottom.\n",
    )
    write_file(
      "new.txt",
      "\u{feff}SEWING\r\n\r\n1. Join the shoulders with a four-thread\r\n   overlock and press the seams toward the back.\r\n2. Close the side seams.\r\n3. Hem the bottom.\r\n4. Attach care label 12 cm above hem.\r\n",
    )
    marked = """
      CHANGED QUANTITIES AND COLOR CODES
      [!1] Quantity changed: 10 cm → 12 cm
           SEWING, item 4, line 7: Attach care label 12 cm above hem.

      MOVES
      [move 1] Attach care label 12 cm above hem.
           Moved and edited. From SEWING, item 1, old line 3. To SEWING, item 4, line 7.

      Old: old.txt
      New: new.txt
      Paragraphs: 1 edited, 0 added, 0 deleted, 1 moved.
      Renumbered: 4.
      Key: [del: deleted] [ins: inserted] [!1] is listed above, [was 3.] is only renumbered

      ======== MARKED INSTRUCTIONS ========

      SEWING

      [move 1 from here: Attach care label 12 cm above hem.]
      1. [was 2.] Join the shoulders with a four-thread overlock and press the seams toward the back.
      2. [was 3.] Close the side seams.
      3. [was 4.] Hem the bottom.
      [move 1 to here] 4. [was 1.] Attach care label [del: 10 cm][ins: 12 cm][!1] above hem.

      """
    expect run_command("compare old.txt new.txt") == CommandResult { stdout: marked }

    write_file("marked.txt", marked)
    expect run_command("new marked.txt").stdout == """
      SEWING

      1. Join the shoulders with a four-thread overlock and press the seams toward the back.
      2. Close the side seams.
      3. Hem the bottom.
      4. Attach care label 12 cm above hem.

      """
  })
}

test "the buyer's brackets are escaped, and a document that ends in a mark is refused"
    with scenarios {
  with_tool(() => {
    write_file(
      "old.txt",
      "Print [del: none] on the label.\n\nSee art\\front for the logo.\n\nPack 24 pcs.\n",
    )
    write_file(
      "new.txt",
      "Print [del: none] on the label.\n\nSee art\\front for the logo.\n\nPack 36 pcs.\n",
    )
    marked = """
      CHANGED QUANTITIES AND COLOR CODES
      [!1] Quantity changed: 24 pcs → 36 pcs
           line 5: Pack 36 pcs.

      Old: old.txt
      New: new.txt
      Paragraphs: 1 edited, 0 added, 0 deleted, 0 moved.
      Key: [del: deleted] [ins: inserted] [!1] is listed above, [was 3.] is only renumbered

      ======== MARKED INSTRUCTIONS ========

      Print \\[del: none\\] on the label.

      See art\\\\front for the logo.

      Pack [del: 24 pcs][ins: 36 pcs][!1].

      """
    expect run_command("compare old.txt new.txt") == CommandResult { stdout: marked }

    write_file("marked.txt", marked.replace("][ins: 36 pcs][!1].", ""))
    expect run_command("old marked.txt") == CommandResult {
      exit_code: 2,
      stderr: "redline: \"marked.txt\": line 16 has a damaged mark\n",
    }
  })
}

test "neither version is overwritten" with scenarios {
  with_tool(() => {
    for out in ["v1", "./v1", "./v2"] {
      expect run_command("compare v1 v2 -o {out}") == CommandResult {
        exit_code: 2,
        stderr: "redline: --out names one of the two versions, which would be lost\n",
      }
    }

    expect read_file("v1") == "Hem 2 cm.\n" and read_file("v2") == "Hem 3 cm.\n"
  })
}

test "a file that's missing, or isn't text, is refused" with scenarios {
  with_tool(() => {
    expect run_command("compare v1 v3")
      == CommandResult { exit_code: 2, stderr: "redline: \"v3\": no such file or folder\n" }

    latin_1: List<u8> = ['4', '0', 0xb0]
    utf_16: List<u8> = ['a', 0]
    for contents in [latin_1, utf_16] {
      write_file("v3", contents)
      for versions in ["v3 v1", "v1 v3"] {
        expect run_command("compare {versions}") == CommandResult {
          exit_code: 2,
          stderr: "redline: \"v3\" isn't UTF-8 text. Save it as plain text, with UTF-8 encoding\n",
        }
      }
    }
  })
}

test "output that can't be saved is reported" with scenarios {
  with_tool(() => {
    failed = run_command("compare v1 v2 -o no/such/folder")
    expect failed.exit_code == 3 and failed.stdout == ""
    expect failed.stderr.starts_with("redline: couldn't write the output: ")
  })
}

test "whatever fails, the saved document is whole or absent" with scenarios {
  with_tool(() => check_all_or_nothing("compare v1 v2 -o marked"))
}

const example_old: [u8] = embed "../examples/old.txt"
const example_new: [u8] = embed "../examples/new.txt"
const example_marked: [u8] = embed "../examples/marked.txt"

test "the example in README.md" with scenarios {
  with_tool(() => {
    write_file("old.txt", "SEWING\n1. Hem 2 cm.\n2. Use NVY thread.\n")
    write_file("new.txt", "SEWING\n1. Press it.\n2. Hem 3 cm.\n3. Use BLK thread.\n")
    expect run_command("compare old.txt new.txt").stdout == """
      CHANGED QUANTITIES AND COLOR CODES
      [!1] Quantity changed: 2 cm → 3 cm
           SEWING, item 2, line 3: Hem 3 cm.
      [!2] Color changed: NVY → BLK
           SEWING, item 3, line 4: Use BLK thread.

      Old: old.txt
      New: new.txt
      Paragraphs: 2 edited, 1 added, 0 deleted, 0 moved.
      Renumbered: 2.
      Key: [del: deleted] [ins: inserted] [!1] is listed above, [was 3.] is only renumbered

      ======== MARKED INSTRUCTIONS ========

      SEWING

      [ins: 1. Press it.]
      2. [was 1.] Hem [del: 2 cm][ins: 3 cm][!1].
      3. [was 2.] Use [del: NVY][ins: BLK][!2] thread.

      """
  })
}

test "the longer example in examples/" with scenarios {
  with_tool(() => {
    write_file("examples/old.txt", example_old)
    write_file("examples/new.txt", example_new)
    expect run_command("compare examples/old.txt examples/new.txt").stdout.bytes == example_marked
  })
}
