# Notes

## Open questions about the spec
None.

## Rules that must always hold
1. A registered name is never reported absent, even during a doubling or after a kill.
2. Removing one name never hides another with the same fingerprint.
3. Growth is refused when too few fingerprint bits would remain.
4. An add or a removal happens whole or not at all, and once it's reported done, it survives a kill
   or a power cut.
5. I can check, add and remove names while the filter doubles, and an interrupted doubling goes on
   from where it stopped, unless a rebuild has ended it.
6. A damaged file, or one that doesn't belong with the head, gives me an error, and never a wrong
   "absent". This has one limit. A journal that an earlier build left is replayed if it has the
   filter's key and is one change ahead, so one that's copied in from another copy of the filter can
   hide names.
7. The error rate that's reported is the one I get without `--fold`.
8. A list that stops in the middle of a line changes nothing, however long it is and however it
   arrives, and I can send it again whole with the same serial.
9. A rebuild never undoes an add or a removal made after the revision that I gave it. This has two
   limits. A revision is a plain count, which restoring a backup puts back, so I have to read it
   after any restore. And an earlier build's changes don't raise it, so that build has to be shut
   out first, as below.
10. Even after a kill or a power cut, the filter is wholly as before a rebuild or wholly as after,
    so a name in both is never absent.
11. After a rebuild, and until the names change, an audit of the same list finds nothing missing and
    no surplus.
12. With `check --fold`, every spelling of a name that I added in its plain form gets "maybe", until
    I remove it.
13. `check --fold` looks up both the plain form and the name as I asked it, and says "maybe" if
    either is there. So an unknown name that isn't in its plain form gets "maybe" up to twice as
    often as `stats` says.
14. Once an add is reported done, the filter at the path that I gave never says that its names are
    absent, until I remove or replace them. This has one limit. If I copy or swap the folder without
    holding its lock throughout, a change that's made meanwhile can be lost.
15. No change makes a file more or less open than the head. A file that's made in an existing filter
    has the head's permissions before anything is written to it, whatever the umask.
16. A running `check` or `count` sees each finished change.

## Other rules
- Only a registered name may be removed, once for each add. The filter keeps no names, so that's up
  to the caller. A removal that names anything certainly absent is refused as a whole.
- The operator chooses the fewest bits that a slot may keep when creating the filter, 8 by default.
  Only a rebuild changes that.
- A count is adds less removals, and names with one fingerprint share it. So it may be too high for
  one of them, but never too low.
- Except by `check --fold`, names are compared byte for byte, so a registry that ignores spelling
  has to add and remove them in their plain form. One that's added in another form is only found as
  it was added, even with `--fold`.
- A name may be any bytes but a line feed, and an empty line is a name too. A byte-order mark before
  a name and a carriage return after it are dropped.
- Adding a name again raises its count, and takes a few more slots at most.
- An add begins a doubling once 75% of the slots are in use, and each name that's added then moves
  16 slots. Removals and lookups move none, and only a rebuild shrinks the filter.
- A filter that can't double takes names until 95% of its slots are in use. After that it refuses
  every add, even of a name that it has, until some are removed.
- Other commands wait while an add, a removal or one step of `grow` runs, so send a very large list
  in parts if the filter is in use. A command waits for its turn as long as it takes.
- If the disk fails after a change's journal is saved, the command warns and exits with 0, since the
  change will last. The next command that changes the filter finishes writing it, except that a
  rebuild just replaces it.
- A filter has one sequence of serials, so they have to be sent in order. A change with no serial is
  always allowed, and one that's refused doesn't use its serial up.
- During a doubling, `stats` gives the slots and remainder bits of the old table, and counts the
  names and used slots of both.
- `create` refuses a folder that holds anything but what an interrupted `create` left there, which
  is never a table with a name in it.
- A filter that has lost its head, and has no names and no journal, can't be told from what an
  interrupted `create` left. So it's said to be no filter, and `create` takes the folder.
- In a filter's folder, the file names table-2 to table-55, draft- with 32 hex digits, and
  .unfinished are the filter's, and a change deletes those that aren't in use.
- Pages are matched with the head in groups of 32, so one that's out of date fails lookups in its
  whole group. Other groups go on working.
- A filter from before there were groups or revisions still works, and its next change upgrades it,
  even an add of no names. After that, an earlier build refuses it, with "its format is unknown".
- A journal belongs only with the head from just before or just after its change, and records both.
  An earlier build refuses such a journal while it's pending, with "its format is unknown".
- After a change is killed, each new `check` or `count` reads its whole journal once, until the next
  change finishes it. An `add` with no input does that.
- An audit compares the list with the filter as it is once the list has ended. It reads every page,
  so damage anywhere fails it with 3, and it prints nothing.
- An audit that finds a difference prints only its report, with no message.
- A rebuild with the wrong revision says so, whatever else the filter would refuse it for.
- `grow`, or an add of no names, doesn't stop a rebuild that's under way. Of two rebuilds with one
  revision, the first to reach its switch is made and the other is refused.
- What a killed rebuild leaves is deleted by any change, even a step of `grow` or an add of no
  names.
- Beside `grow` or a stream of one-name adds, a busy `check` or `count` uses at most three times the
  processor time that it does alone, and `grow` takes at most twice as long. Taking turns costs each
  step about 1.5 ms, so one with a far smaller `--step-slots` than the default may take longer.
- A rebuild fails with 3 if its draft is deleted before its switch.
- A change opens the folder once it has read its list, so it goes to whichever is at the path then.
  `create` fails with 3 like any change, if the folder is swapped while it waits.
- A running `grow` stops with 3 if files from before its doubling are copied back in.
