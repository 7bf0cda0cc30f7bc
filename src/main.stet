// The command: reads two drafts and the saves, writes the updated saves, and prints the report.
import cli
import io
import system
import ./draft
import ./named { has_every_named }
import ./pairs { Both }
import ./readers { Outcome, are_outcomes_of }
import ./report
import ./revision { Revision }
import ./saves { SaveFile }
import ./story { Story }

// Nothing is written but the updated saves, and only under the claims of `run`.
claim never uses files except [files.read, write_saves]
claim never uses write_saves except [run]

// Moves readers' saved places from one draft of a branching story to the next, and reports where
// each broken path leaves the story. Exits with 1 if a path is broken.
data Options {
  old_draft: cli.File,
  new_draft: cli.File,
  saves: cli.File,
  out: cli.File?,           // write the updated saves here (without it, only report)
  bridge: Bool,             // carry readers across passages that were added, cut, split or joined
  pair: List<cli.AnyText>,  // pair these two passages by hand
}

Options is cli.Cli {
  old_draft as "OLD", new_draft as "NEW", saves as "SAVES", pair as "--pair OLD=NEW"
}

fn Options.pair_arguments(self) -> List<Text> { @pair.map(argument => argument.text()) }

type Failure = bad_input(List<Text>) | write_failed(Text)

fn bad_input(message: Str) -> Failure { :bad_input([message]) }

fn read_draft(path: Path) -> Story {
  source = io.read_text(path) catch e { fail bad_input("{e.unquoted()}") }
  draft.parse(source) catch e {
    fail bad_input("{path.display()}:{e.line_number}: {e.problem.message}")
  }
}

fn read_saves(path: Path) -> SaveFile {
  source = io.read(path) catch e { fail bad_input("{e.unquoted()}") }
  file = saves.decode(source) catch e { fail bad_input("{path.display()}: {e.public_message()}") }
  SaveFile { saves: file.saves.map(save => save.composed()) }
}

fn write_saves(path: Path, outcomes: [Outcome]) {
  claim never uses files except [io.save]
  claim if succeeds { io.save returned _ }
  claim before io.save(saved_to, contents, _) {
    saved_to == path and any saves.encode(file) returned text {
      contents == text and file.saves == outcomes.map(outcome => outcome.update.save)
    }
  }

  contents = saves.encode(SaveFile { saves: outcomes.map(outcome => outcome.update.save) })
  io.save(path, contents) catch e { fail Failure.write_failed("{e.unquoted()}") }
}

// A broken path is cut short, so the recorded one has to survive for the author's next try.
fn refuse_overwrite(out: Path, input: Path) {
  is_same = io.is_same_file(out, input) catch e { fail bad_input("{e.unquoted()}") }
  if is_same {
    fail bad_input("--out would overwrite the input {input.display()}")
  }
}

spec fn is_checked_apart(out: Path, input: Path) -> Bool {
  io.is_same_file(out, input) returned false
}

// Returns whether every path is whole.
fn run(options: Options) -> Bool {
  claim if succeeds and options.out is not none { write_saves returned _ }

  // An input is never overwritten.
  claim before write_saves(path, _) {
    options.out is some(out)
      and path == out.path()
      and is_checked_apart(path, options.old_draft.path())
      and is_checked_apart(path, options.new_draft.path())
      and is_checked_apart(path, options.saves.path())
  }

  // What's written is the update of every save that was read, from the old draft to the new.
  claim before write_saves(_, outcomes) {
    any readers.update_all(revision, recorded, _) returned _ {
      are_outcomes_of(revision, recorded, options.bridge, outcomes)
        and (any read_draft(path) returned story {
          path == options.old_draft.path() and story == revision.drafts.old
        })
        and (any read_draft(path) returned story {
          path == options.new_draft.path() and story == revision.drafts.new
        })
        and any read_saves(path) returned file {
          path == options.saves.path() and file.saves == recorded
        }
    }
  }

  // Every pair that the author names is among those that the saves are updated by.
  claim before readers.update_all(revision, _, _) {
    has_every_named(revision.drafts, options.pair_arguments(), revision.matching.pairs)
  }

  if options.out is some(out) {
    refuse_overwrite(out.path(), options.old_draft.path())
    refuse_overwrite(out.path(), options.new_draft.path())
    refuse_overwrite(out.path(), options.saves.path())
  }

  drafts = Both {
    old: read_draft(options.old_draft.path()),
    new: read_draft(options.new_draft.path()),
  }

  recorded = read_saves(options.saves.path()).saves
  by_hand = named.read_pairs(drafts, options.pair_arguments()) catch e {
    fail bad_input(report.bad_argument(drafts, e))
  }

  revision = Revision(drafts, by_hand) catch bad { fail bad_input(report.bad_pair(drafts, bad)) }
  outcomes = readers.update_all(revision, recorded, options.bridge) catch bad {
    fail Failure.bad_input(
      bad.list.map(save => report.bad_save(revision.drafts.old, recorded, save))
    )
  }

  var text = report.text(revision, outcomes)
  if options.out is some(out) {
    write_saves(out.path(), outcomes)
  } else {
    text += "\nNo saves were written. To write them, add --out FILE.\n"
  }

  io.write_stdout(text) catch e { fail Failure.write_failed("the report is incomplete: {e}") }
  outcomes.all(outcome => outcome.update.broken is none)
}

fn complain(message: Str) { Log.line("bookmarks: {system.unquoted_line(message)}") }

fn main() -> u8 {
  options = cli.read<Options>("bookmarks") catch e { return cli.report(e) }
  is_whole = run(options) catch failure {
    match failure {
      :bad_input(messages) => {
        for message in messages { complain(message) }
        return 2
      }
      :write_failed(message) => {
        complain(message)
        return 3
      }
    }
  }

  if is_whole { 0 } else { 1 }
}
