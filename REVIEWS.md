# Reviews

## 2027-01-08, at 204fcdb

Three bugs were found, all in the handling of files.

### 1. A change that waits while the folder is swapped reports success, and is lost

This puts a copy in the filter's place, holding the lock as README.md does for a backup:

    name-filter create f; name-filter add f lodash react
    flock -s f sh -c 'cp -r f copy; sleep 2; mv f old; mv copy f; sleep 1' &
    sleep 1; name-filter add f --serial 1 vue; echo $?
    name-filter check f vue

- **Right:** the add ends a second after the swap, so it should either put `vue` in f, or fail with
  3 and change nothing. A registered name is never absent (SPEC.md, and rule 1 in NOTES.md).
- **Seen:** the add exits with 0 and no message, and then `check` prints `absent vue`. `verify f`
  says `ok`, and `check old vue` says `maybe`. It's the same if f is a link that `ln -sfn` points at
  the copy.
- **A rebuild does it too,** though NOTES.md says that it fails with 3 if the folder is swapped
  before its switch. In place of the add, send lodash, react and vue to `rebuild f --revision 1
  --names 3`. It exits with 0, but `vue` is absent and `revision f` is still 1.

### 2. A rebuild can't mend a missing table while a journal is pending

Here strace fails the write to the table. A kill at that point (`signal=KILL`) has the same effect.

    seq 1 501 > list
    name-filter create f; head -500 list | name-filter add f
    strace -f -o /dev/null -e inject=pwrite64:error=EIO:when=2 name-filter add f 501
    rm f/table-11
    name-filter rebuild f --revision "$(name-filter revision f)" --names 501 < list

- **Right:** 0, and a working filter. README.md says that a rebuild mends "a table that's damaged or
  missing", and a failing disk is a likely way to get both a pending journal and a lost table.
- **Seen:** 3, with `f/table-11: no such file or folder`. `check` and an add of no names fail in the
  same way, so the filter stays out of use. The rebuild also fails with 3 if the table is there but
  writes to it keep failing. It works with no journal, or after `touch f/table-11`.

### 3. `grow` says that it doubled a filter that was restored under it

    name-filter create f --capacity 1000000; name-filter add f a; cp -r f copy
    name-filter grow f --step-slots 100 &
    sleep 1; flock f sh -c 'cp copy/* f/'; wait

- **Right:** either a doubling to 4194304 slots, or a message and a code other than 0, as when a
  rebuild ends the doubling. No name is lost, so this one is minor.
- **Seen:** `doubled to 2097152 slots` and 0. That's the size that it had before, and `stats` shows
  no doubling.

### For the owner to decide

Each of these gaps is stated in README.md or NOTES.md, and each gave `absent` for a name that the
catalog would have, with no warning:

- An earlier build's journal, copied in from a copy that had one change more, hid `lodash`, and
  `verify` said `ok` (rule 6).
- A list that's cut before its first byte is taken, and uses up its serial. Sending it again whole
  is then refused with 1, which looks as if it had got through.
- Removing a name that was never added hid one with the same fingerprint.
- After `add Flask_SQLAlchemy`, `check --fold flask-sqlalchemy` says `absent`.
- A rebuild undid an add at both of rule 9's limits, which the owner has already accepted.

These aren't stated:

- Running README.md's backup command a second time puts the new copy in backup/demo. backup itself
  stays old and passes `verify`, so restoring it loses the later names.
- A doubled table and the journal get their permissions from the umask, and not from the head. With
  umask 077, `grow` gave a 640 filter a 600 table, which a server in the group couldn't read. With
  umask 022, a 600 filter got a 644 journal, which holds the secret key.
- A damaged journal fails `revision` and `rebuild` with 3, and README.md doesn't say how to go on.

### Tried, with nothing found

- 10,000 random adds, removals, steps of `grow` and rebuilds, with 3 to 56 bits. After each,
  `count`, `check --fold`, `stats`, `audit`, `verify` and `revision` agreed with a separate model.
- 2,000 runs of `add`, `remove`, `grow` and `rebuild` with a disk error, a full disk, a kill,
  SIGTERM or SIGINT at one system call. Each change was whole or absent as its exit code said, and
  the next left no stray file.
- Six running `check --fold`s beside three writers and `grow`, and a wait of 70 s for the lock.
- 255 million names, which is the most that the defaults allow. None was absent, and unknown names
  got through 1 time in 271, or 1 in 136 when they had to be folded.
- Names that are empty, aren't UTF-8, look like options or are 300 MB long. Options at their limits,
  a closed input, a full output, a linked table, and `check` or `audit` piped into `add`.
