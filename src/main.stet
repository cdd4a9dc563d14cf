// The command that drives the library. It's the only module that touches files.
import cli
import io
import json
import system
import ./postings_json { read_postings }
import ./ranking { rank }
import ./report
import ./seeker_json { read_seeker }
import ./verdict { assess }

// Scores job postings by whether their shifts fit around a seeker's life.
type Command =
  | rank(seeker: cli.File, postings: cli.File)  // rank the jobs, and say what rules out the rest
  // list one job's shifts, or all its clashes
  | explain(seeker: cli.File, postings: cli.File, id: Text)

Command is cli.Cli

type BadInput { message: Text }

fn run(command: Command) -> Text {
  match command {
    :rank(seeker_file, postings_file) => {
      seeker = load(seeker_file, read_seeker)
      postings = load(postings_file, read_postings)
      report.summarize(rank(seeker, postings))
    }
    :explain(seeker_file, postings_file, id) => {
      seeker = load(seeker_file, read_seeker)
      postings = load(postings_file, read_postings)
      posting = postings.first_where(one => one.id == id)
        else fail BadInput { message: "no posting has the id {id}" }
      report.explain(posting, assess(seeker, posting))
    }
  }
}

fn load<T: Owned>(file: cli.File, parse: fn([u8]) -> T fails json.Error) -> T {
  source = io.reader(file.path()).read_all() catch e { fail BadInput { message: "{e.unquoted()}" } }

  // Plain "{e}" is meant for a log, so it hides the names that only the input has, such as sites.
  parse(source) catch e { fail BadInput { message: "{file}: {e.public_message()}" } }
}

fn main() -> u8 {
  command = cli.read<Command>("shifts") catch e { return cli.report(e) }
  output = run(command) catch e {
    return io.report(2, "shifts: {system.unquoted_line(e.message)}")
  }

  io.with_stdout(add => add(output)) catch e {
    return io.report(3, "shifts: the output is incomplete: {e}")
  }

  0
}
