# name-filter

A package registry gets endless requests for names that don't exist. name-filter tells its server
which names are certainly not registered, so that most of those requests need no catalog lookup.

It keeps a *filter* in a folder. That has a short hash of each registered name, called its
*fingerprint*, and never the name itself, so 100 million names take about 200 MB. You can add and
remove names while the filter is in use, and it doubles its size by itself as it fills.

## Getting started

Build the program in the project's top folder, and go to an empty one to try it:

    stet build -o tmp/name-filter
    export PATH="$PWD/tmp:$PATH"
    cd "$(mktemp -d)"

**Load the catalog.** Export its names to a file, one on each line, and add them to a new filter:

    $ printf 'left-pad\nlodash\nreact\n' > catalog.txt
    $ name-filter create demo
    $ name-filter add demo < catalog.txt

**Check requests.** Give `check` the names as arguments, or one on each line:

    $ printf 'lodash\nlodahs\n' | name-filter check demo
    maybe lodash
    absent lodahs

- `absent` means that the name is certainly not registered. The server should answer "not found",
  without asking the catalog.
- `maybe` means that the server has to ask the catalog. The name may be registered, or may just
  share a fingerprint with one that is.
- If `check` fails or gives no answer, the server should ask the catalog too.

`check` answers each line as it arrives, and sees each finished change, so a server can keep one
running. Don't send it a name that has a line feed in it, since that would be two names.

**Keep the filter current.** Add a name before the catalog publishes it, and remove it after the
catalog has dropped it:

    $ name-filter add demo --serial 1 vue
    $ name-filter remove demo --serial 2 left-pad
    $ name-filter check demo vue left-pad
    maybe vue
    absent left-pad

A *serial* is an optional number that makes a change safe to send again after a kill. The change is
refused unless its serial is above the last one. `stats` shows that, and how often an unknown name
gets `maybe`:

    $ name-filter stats demo
    names: 3
    fingerprints: 3
    slots: 2048
    used slots: 3
    fingerprint bits: 36
    remainder bits: 25
    min remainder bits: 8
    doubling: no
    expected error rate: 0.0000000000437 (1 in 22906492245)
    last serial: 2

**Only remove names that you added, once for each add.** The filter can't tell a name from another
with the same fingerprint, so any other removal may hide a registered name.

It's proved that a filter in memory never calls a registered name absent. That the same holds of its
files, through kills and power cuts, is only tested. The last two sections have the details.

## What's in the folder

| File | What it is |
|-|-|
| table-N | A *table* keeps the fingerprints in 2^N *slots*, and is read and written in *pages* of 4 KB. A *doubling* moves them to a table of twice the size, a step at a time, so meanwhile there are two. |
| head | The *head* has the filter's settings, its totals and the secret key that names are hashed with. It also says which pages are the latest. |
| journal | Each change is saved whole in the *journal* before it touches the other files. One that a kill leaves behind is *pending*. Lookups take it into account, and the next change *replays* it, which finishes writing it. |
| turnstile | Commands take turns by locking the folder, and queue for that at the *turnstile*, which is an empty file. |
| draft-ID | A *draft* is the new table that a rebuild is writing. |

## Commands

| Command | What it does |
|-|-|
| `create DIR` | Makes an empty filter. It takes `--capacity` (1000), `--fingerprint-bits` (36, at most 56), `--min-remainder-bits` (8) and `--key` (random) |
| `add DIR [NAME...]` | Registers the names, all or none |
| `remove DIR [NAME...]` | Takes each name out once, all or none |
| `check DIR [NAME...]` | Prints `absent` or `maybe` before each name. With `--fold`, it finds any spelling of a name that was added in its plain form |
| `count DIR [NAME...]` | Prints how often each name, or another with its fingerprint, has been added and not removed |
| `grow DIR` | Finishes the doubling that's under way, or else makes one. It moves `--step-slots` (65536) in each step, and pauses after `--steps` |
| `stats DIR` | Prints the size, the progress of a doubling and the expected error rate |
| `verify DIR` | Checks every page for damage |
| `audit DIR` | Compares the filter with the list on standard input, and changes nothing |
| `revision DIR` | Prints a number that starts at 0, and goes up by 1 with each rebuild, and each add or removal of at least one name |
| `rebuild DIR --revision R --names N` | Replaces the names with the N on standard input, if the revision is still R. It takes `--fingerprint-bits` and `--min-remainder-bits` (the filter's own), and `--serial` |

Put `--` before names that may begin with a dash. A command that's given no names reads them from
standard input, one on each line, as `audit` and `rebuild` always do. Like `check`, `count` answers
as the lines arrive. You only need `grow` to double a filter at a time of your choosing:

    $ name-filter grow demo --steps 1 --step-slots 500
    paused with 500 of 2048 slots moved
    $ name-filter grow demo
    doubled to 4096 slots

**Finish writing a list to a file before you send it.** `add`, `remove`, `audit` and `rebuild`
refuse a list whose last line has no line feed, since it may have been cut off, and you can send it
again whole with the same serial. But a list that's cut just after a line feed, or before its first
byte, can't be told from a whole one, except by `rebuild`'s `--names`. It's taken, and uses up its
serial. `check` and `count` answer any last line.

The exit code is 0 for success, 1 if the filter refuses or an audit finds a difference, 2 for a bad
command line or a list that was cut off or miscounted, and 3 for a file that's missing, damaged or
failing. A 2 comes ahead of the others. After 1, 2 or 3, an add, a removal or a rebuild has changed
nothing. After 4, the disk failed just as the change was being saved, so it may or may not last.

## Checking any spelling

`check --fold` looks each name up by its *plain form*, and prints it as it was asked. In the plain
form, A to Z become a to z, and each run of `-`, `_` and `.` becomes one `-`, even at either end.
Every other byte stays, so `É` doesn't become `é`.

    $ name-filter create python
    $ name-filter add python flask-sqlalchemy
    $ name-filter check python --fold Flask_SQLAlchemy flask.sqlalchemy FlaskSQLAlchemy
    maybe Flask_SQLAlchemy
    maybe flask.sqlalchemy
    absent FlaskSQLAlchemy

**Add and remove names in their plain form,** since no other command takes `--fold`. A name that you
add in another form is only found as you added it. So that it's never absent, `check --fold` also
looks up each name as it was asked. An unknown name that isn't in its plain form therefore gets
`maybe` up to twice as often as `stats` says.

## Auditing and rebuilding

`verify` only finds damage. To find a missed or a repeated add, give `audit` the whole catalog:

    $ printf 'lodash\nsvelte\nvue\n' | name-filter audit demo
    missing svelte
    listed: 3
    missing: 1
    surplus: 1

Each line uses up one of its fingerprint's count, so a name that's listed twice counts twice. A line
that finds none left is missing, and the surplus is the sum of the counts that are left over.

`rebuild` replaces the filter's names with the catalog's. That mends any drift, or a table that's
damaged or missing, and can give the filter more bits. **A name that's left off the list becomes
absent.** A change that's still in the journal counts toward the revision and the last serial, even
if its table is lost. A damaged head or journal gives 3.

The *revision* counts the changes to the filter's names. A rebuild has to give it, so that it can't
undo a change that's made after its list was exported. To rebuild:

1. Pause publishing.
2. Let the adds and removals that are under way finish.
3. If a build from before there were revisions has used the filter, shut it out with an add of no
   names: `name-filter add demo < /dev/null`. **That build's changes don't raise the revision,** so
   a rebuild could undo one. It then refuses the filter, so restart its `check`s with this build.
4. Read the revision: `revision=$(name-filter revision demo)`. **It has to be read after any
   restore.** It's a plain count, which a restore puts back, so a number from before can come round
   again and be accepted. If a backup is restored before you finish, start again from step 2.
5. Export the catalog's names to a file, and ask the catalog how many it has. Don't count the file's
   lines, since the count is there to catch an export that stopped early.
6. Rebuild: `name-filter rebuild demo --revision "$revision" --names "$count" < catalog.txt`.
7. Resume publishing.

If the names have changed since step 4, the rebuild is refused, so start again from step 2. Don't
just send the old list with the new revision, which would undo that change.

The filter keeps its key, and its last serial unless you give `--serial`. It gets the smallest table
that the names fill to 75% at most, or else the largest that the bits allow. Any doubling ends, and
a running `grow` stops with 1. The new table is written beside the old one, so the disk needs room
for both. Other commands wait only for the *switch*, when the new table takes the old one's place.

## Backing up and restoring

This backs up a filter that's in use, and keeps its permissions whatever the umask:

    rm -rf backup.new &&
      flock -s demo cp -a demo/. backup.new &&
      name-filter verify backup.new && sync backup.new backup.new/* &&
      rm -rf backup && mv backup.new backup

It's safe to repeat, one run at a time, since it only replaces the last backup once the new one is
whole and sound. If it's stopped after deleting the old one, the good copy is backup.new. Changes
wait during the copy. **Once an add waits behind a backup, lookups wait too,** until the copy ends.

This restores the backup, and keeps the folder that it replaces as demo.old until the next restore:

    rm -rf demo.new &&
      cp -a backup/. demo.new &&
      name-filter verify demo.new && sync demo.new demo.new/* &&
      rm -rf demo.old && flock -s demo sh -c 'mv demo demo.old && mv demo.new demo'

Run both as the filter's owner or as root, so that the files keep their owner too.

**Names that were added since the backup are absent after a restore,** and the last serial and the
revision go back too. So have the server ask only the catalog, from before the restore until you've
sent the later changes again or rebuilt. Always restore the whole folder. If its files are from
different times, a lookup gives either an error or the answer from when the head was saved.

## Swapping a folder

To put a copy in a filter's place, hold the lock from before the copy until after the swap, and make
one swap at a time:

    flock -s demo sh -c 'cp -a demo/. copy && mv demo old && mv copy demo'

Neither copy nor old may exist yet. If demo is a link, `ln -sfn copy demo` takes the place of the
two moves. A change that was waiting exits with 3 and changes neither folder, so send it again. A
`grow` keeps the steps that it had made. A command that only reads goes on with the new folder. But
one that comes between the two moves finds no folder, and exits with 3.

**A swap without the lock can lose a change that's reported done.** A change only checks its path as
it gets its turn. So any that's made after the copy begins, or has its turn as the folder is moved,
may be only in the old folder.

## When a file is lost or damaged

- **A table.** Rebuild from the catalog.
- **The head.** Restore a backup, or make the filter again in a new folder. While the head is
  missing, every command but `create` says so, exits with 3 and writes nothing.
- **The journal.** A damaged one makes commands exit with 3, even `rebuild`. Delete it, then read
  the revision and rebuild from the catalog. Its change, its revision and its serial can be lost, so
  **stop lookups before you delete it, until the rebuild is done.** If `stats` then shows an old
  serial, send the last one that you used with an add of no names.
- **The turnstile.** Losing it does no harm, and the next change puts it back.

## Permissions

The head and the journal hold the secret key. To choose who may use a filter, run `chmod` or `chgrp`
on all of its files. Each file that's made later gets the head's mode, group and ACL, whatever the
umask, and a user who would have to make it less open gets 3. Files that are already there keep
theirs.

## Choosing the bits

A fingerprint's first bits choose its slot, and the slot keeps the rest, which are its *remainder*.
The chance that an unknown name gets `maybe` is the number of stored fingerprints divided by
2^(fingerprint bits). Each doubling moves one of those bits from the slots into their addresses, and
is refused if a slot would keep fewer than `--min-remainder-bits`. So the defaults allow 2^28 slots,
or 255 million names, at which point 1 unknown name in 270 gets through. Only a rebuild can
change either number.

A filter that can't double is *full* once 95% of its slots are in use, and then refuses every add.
**A full filter may refuse a rebuild from its own list in another order,** since it then refuses
even a repeat of a name, which may need no slot. Give that rebuild more `--fingerprint-bits`.

## Time and memory

These figures are for 100 million names, which took 196 MB on disk.

- Adding them all in one command took 31 s, and checking them 20 s. A command with one name took 1
  to 3 ms.
- **An add takes about three times its changed pages in memory,** which came to 620 MB for one that
  changed the whole 196 MB table. An add or a removal also holds its input, so adding all the names
  at once took 2.2 GB.
- A rebuild or an audit holds its input and the whole table. Each took about 30 s and 2 GB, and no
  other command waited for much more than 0.1 s.
- A running `check` or `count` keeps the pages that it has read, which may come to both tables of a
  doubling. The head has a checksum for each *group* of 32 pages, called its *digest*, and after a
  change only the groups whose digests differ are read again.
- **Lookups are slower beside `grow`,** since each 64 KB of names waits for one of its steps. Ten
  million took 12.7 s by the clock, against 1.2 s alone. `grow` took about 24 s either way.

## Finding your way in the code

It's a counting quotient filter. Each module in src/ begins with a description of its part. From the
bottom up:

- shape, block, ranks, pages and slots have the fingerprints, the packed slots with three marker
  bits, the checksummed pages, and the runs that shift across them.
- digits and quotient make one table with counts, and filter doubles from one table to the next.
  spelling gives the plain form of a name.
- layout, sealed, new_files, drafts and journal handle the single files.
- The modules in src/store/ create, lock, read, change and rebuild a filter's folder.
- growth has the steps of `grow`, and names, commands and main are the command line.

The rest is for proofs: contents, row and plan describe the pages, the slots and what those mean,
rules has the spec's rules about names, and src/proofs/ has lemmas. Start reading at rules.

A module's own tests are beside it. Those in src/end_to_end/ run the whole program on a simulated
machine, with a file for each subject, and the scripts in test/ run the built one. To check a
change, run `stet prove --thorough` and then `stet test --thorough --scripts`. NOTES.md lists the
rules that it has to keep.

## What's proved

About names, for a filter in memory:

- **A registered name is never absent, and removing one never hides another.** A name's count is
  exactly the number of registered names that share its fingerprint. That holds after any history of
  adds, removals of registered names, lookups and steps of a doubling.
- **A folded lookup finds a registered name** as it was added, and by any spelling if it was added
  in its plain form. It finds nothing unless the name that's asked, or its plain form, has a count.
  The plain form of any bytes is as described above.
- **A rebuilt filter passes an audit of its own list.** Each listed name can be taken out again, and
  then no name has a count left.

Adds, removals, lookups and steps of a doubling are proved for a filter that's read from files too,
*supposing that* the files give back just what a correct filter saved. That they do is only tested.

About size and serials:

- **Growth is refused** exactly when a slot would keep fewer bits than the minimum, and no table
  ever has fewer.
- Each step of a doubling starts where the last one stopped, and the old table is kept until all of
  it has been moved.
- The rule for an add calls for a doubling at 75% full, and only turns a name away at 95% full with
  no bit to spare.
- The rule for a rebuild picks the smallest table that the names fill to 75% at most, or else the
  largest. It picks none only if the bits allow none.
- The rule for serials refuses exactly those that aren't above the last.

About saving:

- **A list that stops in the middle of a line changes nothing.** Any other list is read whole.
- **A change's journal has every page that it changed or added** in the tables that are still in
  use. If the files gave back what was saved, each of those pages has its latest contents.
- **A change's journal is safely on the disk before** the change writes to a table or is reported
  done. If an earlier journal was found, that one is replayed first, except by a rebuild.
- The journal and the old table are only removed once the new head is safely on the disk. The
  exception is a rebuild to the same size, which replaces the table as soon as its journal is safe.
- **A rebuild only replaces a filter that has the revision it was given,** as read after taking the
  lock, from any journal that's found or else the head. The filter then has the next revision, the
  same key, and the serial that was given or else its last. The new table is on the disk before the
  journal.
- An add, a removal, a step of `grow` or a rebuild's switch only goes ahead once it has taken the
  lock, and has then found that its folder is still at the path.
- After a change, a reader keeps a page in memory only if its group has the same digest.
- An audit writes no file.

The proofs have these limits:

- Those about names cover calls that succeed. They don't rule out a needless error, a panic or a
  search that never ends.
- It's only tested that the commands use the lookups and rules above, and give the right output and
  exit code. So are finding a pending journal, raising the revision at each add and removal, and
  that the lock keeps others out.
- It's only tested that a reader compares its digests with the latest head's, and that a group with
  the same digest has the same pages.
- It's only tested that one folder is told from another. Nothing covers a swap without the lock.

## What's only tested

- **The files give back what was saved, so no name is lost after a kill.** That takes in encoding
  the journal and the head, writing pages in place, and reading through a journal that's pending.
  Simulations try a kill, a power cut and a failing disk at each file operation of `create`, `add`,
  `remove`, `grow` and `rebuild`, also as runs cross the end of a page or of the file. Each change
  has to happen whole or not at all, and last, and the next has to delete what a rebuild left.
  Scripts kill the real program too, and fail unless they catch adds, removals, steps of `grow` and
  rebuilds with their journals pending.
- **The commands pass on each name and print its answer.** They're compared with a plain list of
  names, with and without `--fold`. A `check` that keeps running is asked while a killed writer's
  journal is pending, while its replay is killed in turn, and afterward. A reader is also asked as
  its folder is copied and swapped, or its files are overwritten with their times kept, and may read
  only a few bytes to repeat an answer.
- **A change that's reported done is at its path.** The folder is swapped, by moving it or a link,
  before each file operation of an add, a removal, a `grow` and a rebuild, if the lock is free.
- **New files are as open as the head.** Those changes are killed at each file operation, with drawn
  modes, groups and umasks. ACLs aren't tested.
- **A lookup stays quick while the filter changes.** After drawn changes and restores, a reader has
  to agree with a new one, and read only near the pages that differ. A batch sees all or none of a
  change that's made in the middle of it. slow/busy.sh, which is run by hand, times the real
  program.
- **Lost files.** Every command is run without the turnstile, and on what may be left with no head.
  A rebuild is run after each kind of pending change, with any of the tables damaged or lost.
- **Backups.** A script runs the backup and restore commands above, more than once and under a
  strict umask, and follows the steps for a damaged journal.
- **A list that's cut off can be sent again.** Adds and removals are tried on lists that stop at
  every byte, and are then sent whole.
- **The totals** of names, fingerprints and used slots, which `stats` prints and which decide when
  the filter doubles or is full, are compared with a plain layout of the slots.
- **The filter stays usable.** Pairs of commands are interleaved at each file operation, and others
  have to finish in the middle of a long `grow`, as a rebuild reads its list and writes its table,
  and as an audit waits for its sender or its reader.
- **An audit's report** is compared with a plain count of fingerprints, also during a doubling.
- **`create` overwrites no data.** It's tried on other people's files with names like a table's, and
  on a filter that has lost its head.
- **The reported error rate** is compared with a measured one, on up to three million names.
- **Damage gives an error.** At run time, the head, the journal and each page are checked against a
  checksum as they're read. The journal and each page also have to belong with the head, and tests
  mix heads, tables, single pages and journals from different times, and journals from copies that
  have had different changes. NOTES.md states one limit, for a journal that an earlier build left.
