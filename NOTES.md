# Notes

## Open questions about the spec
None.

## Rules that must always hold
1. Once an add is reported done, the filter at the path that I gave never says that its names are
   absent, even during a doubling or after a kill, until I remove or replace them. This has two
   limits. If I copy or swap the folder without holding its lock throughout, a change that's made
   meanwhile can be lost. And restoring a backup, or deleting a damaged journal, can undo changes.
2. Removing one name never hides another with the same fingerprint. The limit is that I may only
   remove a registered name, once for each add.
3. Growth is refused when too few fingerprint bits would remain.
4. An add, a removal or a rebuild happens whole or not at all, even after a kill or a power cut, so
   a name that's registered both before and after is never absent. Once it's reported done, it
   lasts.
5. I can check, add and remove names while the filter doubles, and an interrupted doubling goes on
   from where it stopped, unless a rebuild has ended it.
6. A damaged file, or one that doesn't belong with the head, gives me an error, and never a wrong
   "absent". This has one limit. A journal that an earlier build left is replayed if it has the
   filter's key and is one change ahead, so one that's copied in from another copy of the filter can
   hide names.
7. The error rate that's reported is the one I get without `--fold`.
8. A list that stops in the middle of a line changes nothing, however long it is and however it
   arrives, and I can send it again whole with the same serial.
9. A rebuild never undoes an add or a removal made after the revision that I gave it. This has two
   limits. A revision is a plain count, which restoring a backup or deleting a journal can put back,
   so I have to read it after that. And an earlier build's changes don't raise it, so that build has
   to be shut out first, as README.md says.
10. After a rebuild, and until the names change, an audit of the same list finds nothing missing and
    no surplus.
11. `check --fold` says "maybe" if either the plain form or the name as I asked it is there, so it
    finds every spelling of a name that's registered in its plain form. The limit is that an unknown
    name that isn't in its plain form gets "maybe" up to twice as often as `stats` says.
12. No change makes a file more or less open than the head. A file that's made in an existing filter
    has the head's permissions before anything is written to it, whatever the umask.
13. A running `check` or `count` sees each finished change.

## Other rules

### Names and changes
- A name may be any bytes but a line feed, and an empty line is a name too. A byte-order mark before
  a name and a carriage return after it are dropped. Except by `check --fold`, names are then
  compared byte for byte.
- Adding a name again raises its count, and takes a few more slots at most.
- A removal that names anything certainly absent is refused as a whole.
- A filter has one sequence of serials, so they have to be sent in order. A change with no serial is
  always allowed, and one that's refused doesn't use its serial up.

### Doubling
- An add begins a doubling once 75% of the slots are in use, and each name that's added then moves
  16 slots. Removals and lookups move none, and only a rebuild shrinks the filter.
- During a doubling, `stats` gives the slots and remainder bits of the old table, and counts the
  names and used slots of both.
- A running `grow` stops with 3 if files from before its doubling are copied back in.

### Taking turns
- Other commands wait while an add, a removal or one step of `grow` runs, so send a very large list
  in parts if the filter is in use. A command waits for its turn as long as it takes.
- Beside `grow` or a stream of one-name adds, a busy `check` or `count` uses at most three times the
  processor time that it does alone, and `grow` takes at most twice as long. Taking turns costs each
  step about 1.5 ms, so one with a far smaller `--step-slots` than the default may take longer.
- A change opens the folder once it has read its list, so it goes to whichever is at the path then.
  `create` fails with 3 like any change, if the folder is swapped while it waits.

### Audits and rebuilds
- An audit compares the list with the filter as it is once the list has ended. It reads every page,
  so damage anywhere fails it with 3, and it prints nothing.
- An audit that finds a difference prints only its report, with no message.
- A rebuild with the wrong revision says so, whatever else the filter would refuse it for.
- `grow`, or an add of no names, doesn't stop a rebuild that's under way. Of two rebuilds with one
  revision, the first to reach its switch is made and the other is refused.
- A rebuild fails with 3 if its draft is deleted before its switch.

### Files
- `create` refuses a folder that holds anything but what an interrupted `create` left there, which
  is never a table with a name in it. A filter that has lost its head, and has no names and no
  journal, looks just the same. So it's said to be no filter, and `create` takes the folder.
- In a filter's folder, the file names table-2 to table-55, draft- with 32 hex digits, and
  .unfinished are the filter's. Any change deletes those that aren't in use, such as what a killed
  rebuild left, even if it's a step of `grow` or an add of no names.
- If the disk fails after a change's journal is saved, the command warns and exits with 0, since the
  change will last. The next change replays that journal, except that a rebuild just replaces it.
- While a journal is pending, each new `check` or `count` reads all of it once. An `add` with no
  input replays it.
- A journal belongs only with the head from just before or just after its change, and records both.
  An earlier build refuses such a journal while it's pending, with "its format is unknown".
- A page that's out of date fails lookups in its whole group of 32. Other groups go on working.
- A filter from before there were groups or revisions still works, and its next change upgrades it,
  even an add of no names. After that, an earlier build refuses it, with "its format is unknown".
