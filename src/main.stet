// The command line of name-filter, and its messages and exit codes.
import cli
import codec
import io
import system
import ./commands { Positive }
import ./filter { HashKey, Refusal }
import ./growth
import ./journal { Unconfirmed }
import ./layout { Revision, Serial }
import ./names { Operand }
import ./new_files
import ./pages { Damaged }
import ./shape { FingerprintBits, RemainderBits }
import ./store/creating
import ./store/heads
import ./store/locks
import ./store/writing

// Pages are only ever written in place from a journal.
claim never uses io.File.write_at except [journal.commit, journal.recover]

// No change begins once standard input has stopped in the middle of a line, or has been read only
// in part. So such a list touches no file, and uses no serial.
claim before writing.Writer.change(_, _, _) {
  io.read_stdin_chunk never called
    and io.read_stdin never failed
    and every io.read_stdin(_) returned input { input.last() is none | some('\n') }
}

claim before writing.Writer.rebuild(_, _, _, _) {
  io.read_stdin_chunk never called
    and io.read_stdin never failed
    and every io.read_stdin(_) returned input { input.last() is none | some('\n') }
}

// There's no other way to change a filter.
claim never uses journal.commit except [writing.Writer.change, writing.Writer.rebuild]

claim never uses Stdin except [io.read_stdin, io.read_stdin_chunk]

// Keeps a filter in the folder DIR that says which names are certainly not registered.
// A command that's given no names reads them from standard input, one on each line.
// Except for check and count, the last line has to end with a line feed too.
type Command =
  | create(dir: cli.File, Create)  // make an empty filter
  | add(dir: cli.File, names: List<Operand>, Change)  // register names, all or none
  | remove(dir: cli.File, names: List<Operand>, Change)  // take out added names, all or none
  | check(dir: cli.File, names: List<Operand>, Check)  // print "absent" or "maybe" before each name
  | count(dir: cli.File, names: List<Operand>)  // print how often each name may have been added
  | grow(dir: cli.File, Grow)  // double the filter, or finish doubling it
  | stats(dir: cli.File)  // print the filter's size and its expected error rate
  | verify(dir: cli.File)  // check every page for damage
  | audit(dir: cli.File)  // compare the filter with the list on standard input
  | revision(dir: cli.File)  // print a number that goes up whenever the names change
  | rebuild(dir: cli.File, Rebuild)  // replace the names with the list on standard input

data Create {
  capacity: Size = 1000,                   // how many names to make room for at first
  fingerprint_bits: FingerprintBits = 36,  // each one more halves the error rate
  min_remainder_bits: RemainderBits = 8,   // never double if a slot would keep fewer bits
  key: HexKey?,                            // 32 hex digits to hash with, in place of a random key
}

data Change {
  serial: Serial?,  // refuse the change unless N is above every earlier serial
}

data Check {
  fold: Bool,  // look up each name's plain form too, such as a-b for A_.b
}

data Grow {
  steps: Positive?,               // pause after this many steps
  step_slots: Positive = 65_536,  // how many slots to move in each step
}

data Rebuild {
  revision: Revision,                  // what `revision` printed before the list was exported
  names: Size,                         // how many names the catalog has
  fingerprint_bits: FingerprintBits?,  // in place of the filter's own
  min_remainder_bits: RemainderBits?,  // in place of the filter's own
  serial: Serial?,                     // refuse the rebuild unless N is above every earlier serial
}

type HexKey = Text where it.size == 32 and codec.from_hex(it) is not none, "takes 32 hex digits"

Command is cli.Cli
Change is cli.Cli
Check is cli.Cli
Grow is cli.Cli
Rebuild is cli.Cli
Create is cli.Cli { key as "--key HEX" }

const refused: u8 = 1
const differs: u8 = 1
const bad_usage: u8 = 2
const file_trouble: u8 = 3
const outcome_unknown: u8 = 4

type NoShape {}

fn create(folder: Path, options: Create) {
  first = shape.smallest_for(options.capacity, options.fingerprint_bits, options.min_remainder_bits)
    else fail NoShape {}
  creating.create(folder, choose_key(options.key), first)
}

fn choose_key(given: HexKey?) -> HashKey {
  chosen = if given is some(hex) {
    codec.from_hex(hex) else panic("a HexKey is hex")
  } else {
    Random.bytes(16)
  }

  var key: HashKey = [0; 16]
  key[..].copy_from(chosen)
  key
}

fn run(command: Command) {
  match command {
    :create(dir, options) => create(dir.path(), options)
    :add(dir, given, change) => commands.add(dir.path(), given, change.serial)
    :remove(dir, given, change) => commands.remove(dir.path(), given, change.serial)
    :check(dir, given, options) => commands.check(dir.path(), given, options.fold)
    :count(dir, given) => commands.count(dir.path(), given)
    :grow(dir, options) => commands.grow(dir.path(), options.step_slots, options.steps)
    :stats(dir) => commands.stats(dir.path())
    :verify(dir) => commands.verify(dir.path())
    :audit(dir) => commands.audit(dir.path())
    :revision(dir) => commands.revision(dir.path())
    :rebuild(dir, options) => commands.rebuild(
      dir.path(),
      options.revision,
      options.names,
      options.fingerprint_bits,
      options.min_remainder_bits,
      options.serial,
    )
  }
}

table explain(reason: Refusal) -> Str {
  :too_few_bits => "can't grow, as too few fingerprint bits would remain in a slot"
  :full         => "nothing was added, as the filter would overfill and has no fingerprint bit to spare for growth"
}

fn report(exit_code: u8, message: Str) -> u8 {
  io.report(exit_code, "name-filter: {system.unquoted_line(message)}")
}

fn main() -> u8 {
  command = cli.read<Command>("name-filter") catch e { return cli.report(e) }
  run(command) catch failure {
    return match failure {
      NoShape(_) => report(bad_usage, "that capacity leaves too few fingerprint bits in a slot")
      names.CutOff(_) => report(bad_usage, "nothing was changed, as the last line has no line feed")
      commands.Miscounted(count) => report(
        bad_usage,
        "nothing was changed, as --names is {count.expected} but the list has {count.listed}",
      )
      commands.TooFewBits(_) =>
        report(refused, "nothing was changed, as any table would keep too few bits in a slot")
      writing.Problem(:wrong_revision(current)) =>
        report(refused, "nothing was changed, as the current revision is {current}")
      writing.Problem(:files_replaced) =>
        report(file_trouble, "nothing was changed, as files were replaced during the rebuild")
      locks.FolderSwapped(_) => report(
        file_trouble,
        "the change wasn't made, as the folder was moved or swapped while it waited",
      )
      creating.NotEmpty(_) => report(refused, "the folder isn't empty")
      writing.Problem(:old_serial(last)) =>
        report(refused, "nothing was changed, as the last serial is already {last}")
      heads.Problem(:no_filter) => report(file_trouble, "there's no filter in that folder")
      heads.Problem(:no_head) =>
        report(file_trouble, "the filter is damaged, as the head is missing")
      commands.Absent(absent) =>
        report(refused, "nothing was removed, as \"{absent.name}\" isn't in the filter")
      growth.Interruption(:rebuilt) => report(refused, "stopped growing, as the filter was rebuilt")
      growth.Interruption(:restored) =>
        report(file_trouble, "stopped growing, as the filter's files were replaced")
      commands.Drifted(_) => differs
      Refusal(reason) => report(refused, explain(reason))
      Unconfirmed(change) =>
        report(outcome_unknown, "the change may or may not last: {change.cause.unquoted()}")
      new_files.Narrowed(reason) => report(file_trouble, "{reason}")
      Damaged(damage) => report(file_trouble, "{damage.file} is damaged: {damage.problem}")
      io.Error(error) => report(file_trouble, error.unquoted())
    }
  }

  0
}
