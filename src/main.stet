// The command line. Only this module reads and writes files.
import cli
import io
import system
import ./marked_page
import ./marked_text
import ./page_views
import ./recovery
import ./redline { Version }

// Marks what a buyer changed between two versions of their garment instructions.
data Options { command: Command }

type Command =
  | compare(old_file: cli.File, new_file: cli.File, Output)  // write the marked document
  | old(marked_file: cli.File)  // print the old version's words from a marked document
  | new(marked_file: cli.File)  // print the new version's words from a marked document

data Output {
  html: Bool,      // write a web page, and not plain text
  out: cli.File?,  // save the document here, and don't print it
}

Options is cli.Cli { command as "COMMAND" }
Output is cli.Cli { out as "-o --out FILE" }

// Each case holds the message for the user.
type Failure = bad_input(Text) | write_failed(Text)

// There's no way to change a file but `write_text`, and each of its callers says when it may.
claim never uses files except [files.read, write_text]
claim never uses write_text except [compare, print_version]

fn read_text(file: cli.File) -> Text {
  contents = io.read(file.path()) catch e { fail Failure.bad_input("{e}") }
  if contents.utf8() is some(text) and not text.has(0) { return text }
  fail Failure.bad_input(
    "\"{file.text()}\" isn't UTF-8 text. Save it as plain text, with UTF-8 encoding"
  )
}

fn write_text(out: cli.File?, text: Str) {
  claim never uses files except [io.save_or_print]
  claim before io.save_or_print(path, _) { identical(path, out?.path()) }

  io.save_or_print(out?.path(), add => add(text)) catch e {
    fail Failure.write_failed("couldn't write the output: {e}")
  }
}

fn refuse_to_overwrite(out: cli.File, input: cli.File) {
  claim if succeeds { io.is_same_file(out.path(), input.path()) returned false }

  is_same = io.is_same_file(out.path(), input.path()) catch e { fail Failure.write_failed("{e}") }
  if is_same {
    fail Failure.bad_input("--out names one of the two versions, which would be lost")
  }
}

fn marked_document(old_text: Str, new_text: Str, old_name: Str, new_name: Str, html: Bool) -> Text {
  claim yields(result, html, :before, old_text) and yields(result, html, :after, new_text)
  claim if not html {
    marked_text.is_headed_by_list(result, redline.compare(old_text, new_text))
  }

  entries = redline.compare(old_text, new_text)
  document = if html {
    marked_page.write(entries, old_name, new_name)
  } else {
    marked_text.write(entries, old_name, new_name)
  }

  if not yields(document, html, :before, old_text) or not yields(document, html, :after, new_text) {
    panic("the marked document doesn't give back the words of both versions")
  }

  document
}

fn yields(document: Str, html: Bool, version: Version, original: Str) -> Bool {
  if html {
    page_views.yields(document, version, original)
  } else {
    recovery.yields(document, version, original)
  }
}

fn compare(old_file: cli.File, new_file: cli.File, output: Output) {
  // Nothing is saved until it's known not to replace either version.
  claim before write_text(out, _) {
    if out is some(file) {
      refuse_to_overwrite(file, old_file) returned _
        and refuse_to_overwrite(file, new_file) returned _
    }
  }

  // What's written is the checked document, made from what those two files held.
  claim before write_text(_, text) {
    any marked_document(was, now, _, _, html) returned document {
      document == text
        and html == output.html
        and (any read_text(file) returned held { identical(file, old_file) and held == was })
        and (any read_text(file) returned held { identical(file, new_file) and held == now })
    }
  }

  old_text = read_text(old_file)
  new_text = read_text(new_file)
  if output.out is some(out) {
    refuse_to_overwrite(out, old_file)
    refuse_to_overwrite(out, new_file)
  }

  write_text(
    output.out,
    marked_document(old_text, new_text, old_file.text(), new_file.text(), output.html),
  )
}

fn print_version(marked_file: cli.File, version: Version) {
  claim before write_text(out, _) { out is none }

  document = read_text(marked_file)
  text = recovery.recover(document, version) catch e {
    fail Failure.bad_input("\"{marked_file.text()}\": {e.message()}")
  }

  write_text(none, text)
}

fn run(command: Command) {
  match command {
    :compare(old_file, new_file, output) => compare(old_file, new_file, output)
    :old(marked_file) => print_version(marked_file, :before)
    :new(marked_file) => print_version(marked_file, :after)
  }
}

fn report(exit_code: u8, message: Str) -> u8 {
  io.report(exit_code, "redline: {system.unquoted_line(message)}")
}

fn main() -> u8 {
  options = cli.read<Options>("redline") catch e { return cli.report(e) }
  run(options.command) catch failure {
    return match failure {
      :bad_input(message) => report(2, message)
      :write_failed(message) => report(3, message)
    }
  }

  0
}
