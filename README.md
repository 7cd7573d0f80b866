# name-filter

A counting quotient filter that's kept in files. It tells a package registry which requested names
are certainly not registered, so that most misses need no catalog lookup. It stores a short
fingerprint for each name and never the name itself, and doubles as it fills while it stays in use.

Build it with `stet build -o tmp/name-filter`, and put tmp/ on your PATH.

    $ name-filter create demo
    $ name-filter add demo left-pad lodash lodash
    $ printf 'lodash\nlodahs\n' | name-filter check demo
    maybe lodash
    absent lodahs
    $ name-filter grow demo --steps 1 --step-slots 500
    paused with 500 of 2048 slots moved
    $ name-filter remove demo lodash --serial 1
    $ name-filter count demo lodash
    1 lodash
    $ name-filter grow demo
    doubled to 4096 slots
    $ name-filter stats demo
    names: 2
    fingerprints: 2
    slots: 4096
    used slots: 2
    fingerprint bits: 36
    remainder bits: 24
    min remainder bits: 8
    doubling: no
    expected error rate: 0.0000000000291 (1 in 34359738368)
    last serial: 1

## Commands

| Command | What it does |
|-|-|
| `create DIR` | Makes an empty filter. It takes `--capacity` (1000), `--fingerprint-bits` (36, at most 56), `--min-remainder-bits` (8) and `--key` (random) |
| `add DIR [NAME...]` | Registers the names, all or none |
| `remove DIR [NAME...]` | Takes each name out once, all or none |
| `check DIR [NAME...]` | Prints `absent` or `maybe` before each name. With `--fold`, it finds any spelling of a name that was added in its plain form |
| `count DIR [NAME...]` | Prints how often each name, or another with its fingerprint, has been added and not removed |
| `grow DIR` | Finishes the doubling that's under way, or else makes one. It moves `--step-slots` (65536) in each step, and pauses after `--steps` |
| `stats DIR` | Prints the size, the progress of a doubling and the expected error rate |
| `verify DIR` | Checks every page for damage |
| `audit DIR` | Compares the filter with the list on standard input, and changes nothing |
| `revision DIR` | Prints a number that starts at 0, and goes up by 1 with each rebuild, and each add or removal of at least one name |
| `rebuild DIR --revision R --names N` | Replaces the names with the N on standard input, if the revision is still R. It takes `--fingerprint-bits` and `--min-remainder-bits` (the filter's own), and `--serial` |

Put `--` before names that may begin with a dash. A command that's given no names reads them from
standard input, one on each line, as `audit` and `rebuild` always do. `check` and `count` answer as
the lines arrive, so a server can keep one running, and it sees each change.

**Only remove names that you added, once for each add.** The filter can't tell a name from another
with the same fingerprint, so any other removal may hide a registered name. To make a change safe
to send again after a kill, number it with `--serial N`. It's refused unless N is above the last
serial, which `stats` shows.

**Finish writing a list to a file before you send it.** `add`, `remove`, `audit` and `rebuild`
refuse a list whose last line has no line feed, since it may have been cut off, and you can send it
again whole with the same serial. But a list that's cut just after a line feed, or before its first
byte, can't be told from a whole one, except by `rebuild`'s `--names`. It's taken, and uses up its
serial. `check` and `count` answer any last line.

The exit code is 0 for success, 1 if the filter refuses or an audit finds a difference, 2 for a bad
command line or a list that was cut off or miscounted, and 3 for a file that's missing, damaged or
failing. A 2 comes ahead of the others. After 1, 2 or 3, an add, a removal or a rebuild has changed
nothing. After 4, the disk failed just as the change was being saved, so it may or may not last.

To back up a filter that's in use, hold its lock as you copy it: `flock -s demo cp -r demo backup`.
Restore the whole folder, and run `verify`. If its files are from different times, a lookup gives
either an error or the answer from when the head was saved.

A filter that has lost its head has to be restored, or made again in a new folder. Until then, every
command but `create` says that the head is missing, exits with 3 and writes nothing. Losing the
empty file turnstile does no harm, and the next change puts it back.

The head and the journal hold the secret key. To choose who may use a filter, run `chmod` or `chgrp`
on all of its files. Each file that's made later gets the head's mode, group and ACL, whatever the
umask, and a user who would have to make it less open gets 3. Files that are already there keep
theirs.

## Swapping a folder

To put a copy in a filter's place, hold the lock from before the copy until after the swap, and make
one swap at a time:

    flock -s demo sh -c 'cp -a demo/. copy && mv demo old && mv copy demo'

Neither copy nor old may exist yet. If demo is a link, `ln -sfn copy demo` takes the place of the
two moves. A change that was waiting exits with 3 and changes neither folder, so send it again. A
`grow` keeps the steps that it had made. A command that only reads goes on with the new folder. But
one that comes between the two moves finds no folder, and exits with 3.

**A swap without the lock can lose a change that's reported done.** A change only checks its path as
it gets its turn. So any that's made after the copy begins, or has its turn as the folder is moved,
may be only in the old folder.

## Checking any spelling

`check --fold` looks each name up by its *plain form*, and prints it as it was asked. In the plain
form, A to Z become a to z, and each run of `-`, `_` and `.` becomes one `-`, even at either end.
Every other byte stays, so `É` doesn't become `é`.

    $ name-filter create python
    $ name-filter add python flask-sqlalchemy
    $ name-filter check python --fold Flask_SQLAlchemy flask.sqlalchemy FlaskSQLAlchemy
    maybe Flask_SQLAlchemy
    maybe flask.sqlalchemy
    absent FlaskSQLAlchemy

**Add and remove names in their plain form,** since no other command takes `--fold`. A name that you
add in another form is only found as you added it. So that it's never absent, `check --fold` also
looks up each name as it was asked. An unknown name that isn't in its plain form therefore gets
`maybe` up to twice as often as `stats` says.

## Auditing and rebuilding

`verify` only finds damage. To find a missed or a repeated add, give `audit` the whole catalog:

    $ printf 'lodash\nvue\n' | name-filter audit demo
    missing vue
    listed: 2
    missing: 1
    surplus: 1

Each line uses up one of its fingerprint's count, so a name that's listed twice counts twice. A line
that finds none left is missing, and the surplus is the sum of the counts that are left over.

`rebuild` replaces the filter's names with the catalog's. That mends any drift, or a table that's
damaged or missing, and can give the filter more bits. **A name that's left off the list becomes
absent.** A change that's still in the journal counts toward the revision and the last serial, even
if its table is lost. A damaged head or journal can't be mended, and gives 3.

1. Pause publishing.
2. Let the adds and removals that are under way finish.
3. If a build from before there were revisions has used the filter, shut it out with an add of no
   names: `name-filter add demo < /dev/null`. **That build's changes don't raise the revision,** so
   a rebuild could undo one. It then refuses the filter, so restart its `check`s with this build.
4. Read the revision: `revision=$(name-filter revision demo)`. **It has to be read after any
   restore.** It's a plain count, which a restore puts back, so a number from before can come round
   again and be accepted. If a backup is restored before you finish, start again from step 2.
5. Export the catalog's names to a file, and ask the catalog how many it has. Don't count the file's
   lines, since the count is there to catch an export that stopped early.
6. Rebuild: `name-filter rebuild demo --revision "$revision" --names "$count" < catalog.txt`.
7. Resume publishing.

If the names have changed since step 4, the rebuild is refused, so start again from step 2. Don't
just send the old list with the new revision, which would undo that change.

The filter keeps its key, and its last serial unless you give `--serial`. It gets the smallest table
that the names fill to 75% at most, or else the largest that the bits allow. Any doubling ends, and
a running `grow` stops with 1. The new table is written beside the old one, so the disk needs room
for both, and other commands wait only for the switch.

## Choosing the bits

The chance that an unknown name gets `maybe` is the number of stored fingerprints divided by
2^(fingerprint bits). Each doubling moves one of those bits from the slots into their addresses, and
is refused if a slot would keep fewer than `--min-remainder-bits`. So the defaults allow 2^28 slots,
or 255 million names, at which point 1 unknown name in 270 gets through. Only a rebuild can
change either number.

On one test machine, 100 million names took 196 MB on disk, 31 s to add in one command and 20 s to
check. A command with one name took 1 to 3 ms. An add or a removal holds its input and the pages
that it changes in memory, which came to 2.2 GB for that add. A rebuild or an audit holds its
input and the whole table. With those names, each took about 30 s and 2 GB, and no other command
waited for much more than 0.1 s.

A running `check` or `count` keeps the pages that it has read, which may come to both tables of a
doubling. After a change, it only reads the groups of 32 pages that differ again. Ten million
lookups took 2.0 s of processor time alone, 2.3 s beside one-name adds and 3.2 s beside `grow`,
which took about 24 s either way. Each 64 KB of names waits for one step of `grow`.

## How it works

Each file in src/ begins with a description of its part. From the bottom up:

- shape, block, ranks, pages and slots: fingerprints, packed slots with three marker bits,
  checksummed pages, and runs that shift across them
- spelling: the plain form of a name
- digits, quotient and filter: one table with counts, and the doubling from one table to the next
- layout, sealed, new_files, drafts, journal and store: the files, the redo journal and the locks
- names, commands and main: the command line

The rest is for proofs: contents, row and plan describe the pages, the slots and what those mean,
rules has the spec's rules about names, and src/proofs/ has lemmas. Start reading at rules.

## What's proved

About names, for a filter in memory:

- **A registered name is never absent, and removing one never hides another.** A name's count is
  exactly the number of registered names that share its fingerprint. That holds after any history of
  adds, removals of registered names, lookups and steps of a doubling.
- **A folded lookup finds a registered name** as it was added, and by any spelling if it was added
  in its plain form. It finds nothing unless the name that's asked, or its plain form, has a count.
  The plain form of any bytes is as described above.
- **A rebuilt filter passes an audit of its own list.** Each listed name can be taken out again, and
  then no name has a count left.

Adds, removals, lookups and steps of a doubling are proved for a filter that's read from files too,
*supposing that* the files give back just what a correct filter saved. That they do is only tested.

About size and serials:

- **Growth is refused** exactly when a slot would keep fewer bits than the minimum, and no table
  ever has fewer.
- Each step of a doubling starts where the last one stopped, and the old table is kept until all of
  it has been moved.
- The rule for an add calls for a doubling at 75% full, and only turns a name away at 95% full with
  no bit to spare.
- The rule for a rebuild picks the smallest table that the names fill to 75% at most, or else the
  largest. It picks none only if the bits allow none.
- The rule for serials refuses exactly those that aren't above the last.

About saving:

- **A list that stops in the middle of a line changes nothing.** Any other list is read whole.
- **A change's journal has every page that it changed or added** in the tables that are still in
  use. If the files gave back what was saved, each of those pages has its latest contents.
- **A change's journal is safely on the disk before** the change writes to a table or is reported
  done. If an earlier journal was found, that one is replayed first, except by a rebuild.
- The journal and the old table are only removed once the new head is safely on the disk. The
  exception is a rebuild to the same size, which replaces the table as soon as its journal is safe.
- **A rebuild only replaces a filter that has the revision it was given,** as read after taking the
  lock, from any journal that's found or else the head. The filter then has the next revision, the
  same key, and the serial that was given or else its last. The new table is on the disk before the
  journal.
- An add, a removal, a step of `grow` or a rebuild's switch only goes ahead once it has taken the
  lock, and has then found that its folder is still at the path.
- After a change, a reader keeps a page in memory only if its group has the same digest.
- An audit writes no file.

The proofs have these limits:

- Those about names cover calls that succeed. They don't rule out a needless error, a panic or a
  search that never ends.
- It's only tested that the commands use the lookups and rules above, and give the right output and
  exit code. So are finding a pending journal, raising the revision at each add and removal, and
  that the lock keeps others out.
- It's only tested that a reader compares its digests with the latest head's, and that a group with
  the same digest has the same pages.
- It's only tested that one folder is told from another. Nothing covers a swap without the lock.

## What's only tested

- **The files give back what was saved, so no name is lost after a kill.** That takes in encoding
  the journal and the head, writing pages in place, and reading through a journal that's pending.
  Simulations try a kill, a power cut and a failing disk at each file operation of `create`, `add`,
  `remove`, `grow` and `rebuild`, also as runs cross the end of a page or of the file. Each change
  has to happen whole or not at all, and last, and the next has to delete what a rebuild left.
  Scripts kill the real program too, and fail unless they catch adds, removals, steps of `grow` and
  rebuilds with their journals pending.
- **The commands pass on each name and print its answer.** They're compared with a plain list of
  names, with and without `--fold`. A `check` that keeps running is asked while a killed writer's
  journal is pending, while its replay is killed in turn, and afterward. A reader is also asked as
  its folder is copied and swapped, or its files are overwritten with their times kept, and may read
  only a few bytes to repeat an answer.
- **A change that's reported done is at its path.** The folder is swapped, by moving it or a link,
  before each file operation of an add, a removal, a `grow` and a rebuild, if the lock is free.
- **New files are as open as the head.** Those changes are killed at each file operation, with drawn
  modes, groups and umasks. ACLs aren't tested.
- **A lookup stays quick while the filter changes.** After drawn changes and restores, a reader has
  to agree with a new one, and read only near the pages that differ. A batch sees all or none of a
  change that's made in the middle of it. slow/busy.sh, which is run by hand, times the real
  program.
- **Lost files.** Every command is run without the turnstile, and on what may be left with no head.
  A rebuild is run after each kind of pending change, with any of the tables damaged or lost.
- **A list that's cut off can be sent again.** Adds and removals are tried on lists that stop at
  every byte, and are then sent whole.
- **The totals** of names, fingerprints and used slots, which `stats` prints and which decide when
  the filter doubles or is full, are compared with a plain layout of the slots.
- **The filter stays usable.** Pairs of commands are interleaved at each file operation, and others
  have to finish in the middle of a long `grow`, as a rebuild reads its list and writes its table,
  and as an audit waits for its sender or its reader.
- **An audit's report** is compared with a plain count of fingerprints, also during a doubling.
- **`create` overwrites no data.** It's tried on other people's files with names like a table's, and
  on a filter that has lost its head.
- **The reported error rate** is compared with a measured one, on up to three million names.
- **Damage gives an error.** At run time, the head, the journal and each page are checked against a
  checksum as they're read. The journal and each page also have to belong with the head, and tests
  mix heads, tables, single pages and journals from different times, and journals from copies that
  have had different changes. NOTES.md states one limit, for a journal that an earlier build left.
