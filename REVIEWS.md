# Reviews

The five numbered bugs below have since been fixed, as have the notes on permissions and on a lost
turnstile.

## 2027-01-08, at 204fcdb

Three bugs were found, all in the handling of files.

### 1. A change that waits while the folder is swapped reports success, and is lost

This puts a copy in the filter's place, holding the lock as README.md does for a backup:

    name-filter create f; name-filter add f lodash react
    flock -s f sh -c 'cp -r f copy; sleep 2; mv f old; mv copy f; sleep 1' &
    sleep 1; name-filter add f --serial 1 vue; echo $?
    name-filter check f vue

- **Right:** the add ends a second after the swap, so it should either put `vue` in f, or fail with
  3 and change nothing. A registered name is never absent (SPEC.md, and rule 1 in NOTES.md).
- **Seen:** the add exits with 0 and no message, and then `check` prints `absent vue`. `verify f`
  says `ok`, and `check old vue` says `maybe`. It's the same if f is a link that `ln -sfn` points at
  the copy.
- **A rebuild does it too,** though NOTES.md says that it fails with 3 if the folder is swapped
  before its switch. In place of the add, send lodash, react and vue to `rebuild f --revision 1
  --names 3`. It exits with 0, but `vue` is absent and `revision f` is still 1.

### 2. A rebuild can't mend a missing table while a journal is pending

Here strace fails the write to the table. A kill at that point (`signal=KILL`) has the same effect.

    seq 1 501 > list
    name-filter create f; head -500 list | name-filter add f
    strace -f -o /dev/null -e inject=pwrite64:error=EIO:when=2 name-filter add f 501
    rm f/table-11
    name-filter rebuild f --revision "$(name-filter revision f)" --names 501 < list

- **Right:** 0, and a working filter. README.md says that a rebuild mends "a table that's damaged or
  missing", and a failing disk is a likely way to get both a pending journal and a lost table.
- **Seen:** 3, with `f/table-11: no such file or folder`. `check` and an add of no names fail in the
  same way, so the filter stays out of use. The rebuild also fails with 3 if the table is there but
  writes to it keep failing. It works with no journal, or after `touch f/table-11`.

### 3. `grow` says that it doubled a filter that was restored under it

    name-filter create f --capacity 1000000; name-filter add f a; cp -r f copy
    name-filter grow f --step-slots 100 &
    sleep 1; flock f sh -c 'cp copy/* f/'; wait

- **Right:** either a doubling to 4194304 slots, or a message and a code other than 0, as when a
  rebuild ends the doubling. No name is lost, so this one is minor.
- **Seen:** `doubled to 2097152 slots` and 0. That's the size that it had before, and `stats` shows
  no doubling.

### For the owner to decide

Each of these gaps is stated in README.md or NOTES.md, and each gave `absent` for a name that the
catalog would have, with no warning:

- An earlier build's journal, copied in from a copy that had one change more, hid `lodash`, and
  `verify` said `ok` (rule 6).
- A list that's cut before its first byte is taken, and uses up its serial. Sending it again whole
  is then refused with 1, which looks as if it had got through.
- Removing a name that was never added hid one with the same fingerprint.
- After `add Flask_SQLAlchemy`, `check --fold flask-sqlalchemy` says `absent`.
- A rebuild undid an add at both of rule 9's limits, which the owner has already accepted.

These aren't stated:

- Running README.md's backup command a second time puts the new copy in backup/demo. backup itself
  stays old and passes `verify`, so restoring it loses the later names.
- A doubled table and the journal get their permissions from the umask, and not from the head. With
  umask 077, `grow` gave a 640 filter a 600 table, which a server in the group couldn't read. With
  umask 022, a 600 filter got a 644 journal, which holds the secret key.
- A damaged journal fails `revision` and `rebuild` with 3, and README.md doesn't say how to go on.

### Tried, with nothing found

- 10,000 random adds, removals, steps of `grow` and rebuilds, with 3 to 56 bits. After each,
  `count`, `check --fold`, `stats`, `audit`, `verify` and `revision` agreed with a separate model.
- 2,000 runs of `add`, `remove`, `grow` and `rebuild` with a disk error, a full disk, a kill,
  SIGTERM or SIGINT at one system call. Each change was whole or absent as its exit code said, and
  the next left no stray file.
- Six running `check --fold`s beside three writers and `grow`, and a wait of 70 s for the lock.
- 255 million names, which is the most that the defaults allow. None was absent, and unknown names
  got through 1 time in 271, or 1 in 136 when they had to be folded.
- Names that are empty, aren't UTF-8, look like options or are 300 MB long. Options at their limits,
  a closed input, a full output, a linked table, and `check` or `audit` piped into `add`.

## 2027-01-08, at 5d3780a

A second review of the same code, which looked where the first didn't. Two more bugs were found.
Neither loses a name or gives a wrong "absent".

### 4. A busy `check` is 30 to 40 times slower while the filter changes or doubles

This is the size of filter that README.md gives times for:

    name-filter create f; seq 100000000 | name-filter add f; seq 10000000 > requests
    time name-filter check f < requests > /dev/null
    for i in $(seq 2000); do name-filter add f new-$i; sleep 0.01; done &
    time name-filter check f < requests > /dev/null
    wait
    name-filter grow f &
    time name-filter check f < requests > /dev/null

- **Right:** seconds each time, or about half a minute beside `grow`, which takes 27 s alone. The
  filter "stays usable throughout" (SPEC.md), and an add of one name takes a few milliseconds.
- **Seen:** 2.7 s, then 92 s beside the adds, and 114 s beside `grow`. That isn't just waiting,
  since the last two checks used 84 s and 97 s of processor time.
- It holds the writers up too. In another run, the `grow` took 139 s in place of 27 s. Nine adds a
  second were enough to make the check take 39 s, though with one a second it took 3.3 s.

### 5. A running `check` calls a restored filter damaged, and exits

Here a table is damaged, and a good copy is put in its place:

    name-filter create f --capacity 10; name-filter add f lodash; cp f/table-4 good
    (sleep 3; echo lodash) | name-filter check f &
    sleep 1; echo junk | dd of=f/table-4 conv=notrunc status=none
    flock f mv good f/table-4; name-filter verify f
    wait $!; echo $?

Here nothing is ever damaged. A removal is undone by restoring the whole folder, as README.md says:

    name-filter create f; name-filter add f lodash
    flock -s f tar --format=posix -cf backup.tar f
    (sleep 3; echo lodash) | name-filter check f &
    sleep 1; name-filter remove f lodash; flock f tar xf backup.tar; name-filter verify f
    wait $!; echo $?

- **Right:** `maybe lodash` and 0. The files are sound and from one time when the name is asked, and
  README.md says that a running `check` sees each change, and that 3 is for a file that's missing,
  damaged or failing.
- **Seen:** `verify` says `ok`, and then the running `check` gives no answer and exits with 3. It
  says `f/table-4 is damaged: page 0 fails its checksum`, or `f/table-11 is damaged: its pages
  aren't the ones that were last saved`.
- The first script failed 15 times in 15. The second failed 10 times in 20 on ext4: whenever the
  restored head got the inode number that it had at the backup.

### For the owner to decide

- **A backup can stop every lookup.** While README.md's `flock -s` is held, a `check` takes 2 ms.
  But once an add is waiting, each `check` waits too, until the copy ends. README.md doesn't say so.
- **A full filter may refuse a rebuild from its own catalog,** depending on the order of the list.
  With `--capacity 10 --fingerprint-bits 12`, add z three times and then 1 to 13. That list, sorted,
  passes `audit`, but `rebuild` refuses it with 1. Unsorted, it's taken. The ticket for `rebuild`
  allows this, since `add` would refuse the sorted list too.
- **A filter that has lost its empty file `turnstile` is said not to exist.** `check` and `revision`
  say "there's no filter in that folder", which invites deleting it, and `create` refuses the
  folder. Nothing says that this file has to be kept.
- **An add takes about three times the size of its changed pages in memory,** which is more than
  README.md suggests. Adding 1.5 million names (11 MB) to a 2.9 GB filter took 7.5 GB. After a kill,
  a `check` of two names took 4.9 GB until the journal was replayed.
- `check f < list >> list` reads its own answers, and had written 360 MB after one second.
- On bug 2 above: the ticket for `rebuild` only asked it to mend a table "with a sound head and no
  journal pending". README.md leaves that condition out, so stating it would settle the bug too.

### Tried, with nothing found

- 720 filters made by five earlier builds from this history, some of them doubling, and most with a
  killed change's journal pending. This build gave the same counts, and could add, grow and rebuild.
  The four builds with an older format then refused the filter.
- Adds that were killed with journals of 2.5 GB and 5.2 GB. Each was read, replayed and audited.
- 1.3 million odd names, with every Unicode character but NUL and the line feed. Each was the same
  name as an operand and on standard input, with and without `--fold`.
- A running `check` beside up to 16 writers, where no lookup waited 2 s. Another kept the same
  memory and number of open files through 20,000 changes.
- Input from a non-blocking pipe, a socket that's reset, a terminal that hangs up and a file that's
  partly read, and SIGINT, SIGTERM and SIGHUP in mid-list. No part of a broken list was added.
- An add whose disk fills after its journal is saved, with standard error full or closed. It still
  exits with 0, and the name is there.
