# Reviews

## 2027-01-09, at a0dd393

Two bugs, both of which leave a leaver in their groups with no warning.

### What was tried

The 324 tests pass with `stet test --browser`. The rest was tried on the built page in Chromium,
or through `stet eval`:

- **Accept only this**, with double clicks and taps at four screen sizes, a held Enter, Undo,
  changes that hide each other, and a full storage.
- **Lists**, with stray quotes, mixed line endings, odd names, numbers up to 2^63 − 1, everyone
  leaving, and 5,000 to 30,000 rows. With 5,000 changes of manager, Preview took 1 to 6 seconds to
  open, and about as long again for each change while it was open.
- **Saving**, with a save cut short, and a second tab that was hidden, frozen, busy, or brought back
  by Back.

### Bugs

**1. Two quotation marks in an ignored column silently drop rows from a list.** Paste this into
Stage a list, with a tab for each →. The notes of 567 and 568 are ditto marks.

    Action→Number→Notes
    leave→566→redundant
    leave→567→"
    leave→568→"
    leave→569→resigned

- *Right answer:* four leavers, or a refusal or warning that gives the line. A list is staged whole
  or not at all (rule 7), and a column that's ignored shouldn't decide who leaves. With just one of
  the marks, it's refused by line.
- *What it did:* it said "Notes is ignored" and "The list has 3 leavers", and staged those. After
  accepting, Wei Kowalski (568) is still in 4 groups, including Payroll Access.
- Any number of rows can go. With the note `"moving abroad` on 566, `return the laptop 14"` on 569
  and none between, the list has 1 leaver, by tabs or by commas. Such text can also be read as one
  quoted cell of several lines, but nothing says that it was, and only the count gives it away. The
  text was written by hand, as there's no spreadsheet here to copy from.

**2. A busy tab undoes what another tab accepted seconds earlier.** It needs a real browser.

1. In tab A, accept 5,000 hires. For i from 0 to 4999, the row is
   `hire,{1000+i},Person N{i},OPS-610,{m},Engineering,Senior,London,Employee`, where m is 16 if i is
   below 8, and otherwise 999 + i/8, rounded down.
2. Stage `transfer,{1000+i},ENG-410,{m},Berlin` for each, under
   `Action,Number,Department,Manager,Office`. Here m is 205 if i is below 8, and otherwise
   1000 + i/2.
3. Stage `leave,566`, `leave,567` and `leave,568` as three lists, and leave A on Preview.
4. In tab B, accept only 566, and two seconds later only 567. B confirms both, and counts 5,598.
5. Two seconds after that, go to A and click Discard all.

- *Right answer:* 5,598 people. Discarding never changes what's accepted (rule 4), and README.md
  only lets the later tab win if two saves are "within a few milliseconds".
- *What it did:* both tabs count 5,599, also after a reload. Aisha Almeida (567) is back on the
  staff, her leaving is no longer staged, B's Undo is disabled, and neither tab says anything.
- It happened in both runs of these steps, and in three with other managers and shorter waits. The
  answer was right with 20 seconds before step 5, and with two when Preview took only a second.

### For the owner to decide

Each follows from something that README.md says, but could hurt. All were seen.

1. **Should a leaver wait for a reorganization?** Stage a list with `transfer,566,` and
   `transfer,17,Toronto` under `Action,Number,Office`, and then `leave,566`. Accepting only the
   leaver is refused, though her row changes nothing. The ticket is about this very need, and says
   not to refuse just because two changes concern one person. A manager waits too, if the change
   that moves their team is staged: try "Move a director" and then `leave,4`.
2. **Should it ask before one change gives access that no preview showed?** Stage "Change one
   department code", a list that creates New Platform with the freed code ENG-410, and a new group
   whose rule picks "ENG-410 New Platform". Its form says "This moves nobody". Accept only that
   group, and the 46 people of the old department join it, with no refusal or question. The ticket
   refuses a change that needs an earlier one's department, but rules name codes.
3. **Should a leaver's department count when there's no merge?** Stage 566 to SAL-210, then to
   LEG-140, and then her leaving. Accepting only the second is allowed, unlike the ticket's case 4,
   and entry 1 then reads "LEG-140 → SAL-210". Unstage the leaving and accept, and she works in
   SAL-210. README.md's second question only mentions a merge, and her own sheet.
4. **Should a bad line's number be the one in the field's margin?** With two blank lines above the
   header, "Line 3" is the field's line 5, and the field's line 3 is the header.

## 2027-01-09, a second review, at d4fae98

Three more bugs: a freeze of minutes, a good list that's refused, and a search that misses. None of
them put anyone in the wrong group or lost saved work. The code hasn't changed since the review
above, so its two bugs are still open.

### What was tried

`stet release` passes. The rest was tried on the built page in Chromium, where the first review
didn't look:

- **The preview and its CSV**, after each of about 600 random steps through the page: lists, rule
  edits, deletions, recodes, merges, updates of rules, unstaging, accepting one or all, Undo and
  Redo. All 390,000 rows matched a separate model that worked from the save. Each had a cause, and
  each step of a chain was a real move. In 163 checks, a newly loaded tab showed the same.
- **Forms**, with half-typed managers and values, Enter, Escape, a held Backspace, and Ctrl+Z while
  one is open.
- **Files** that are empty, in Latin-1 or UTF-16, separated by semicolons, or chosen a second time.
- **Sizes other than a list's length.** With 1,000 groups or 401 staged entries, nothing that was
  timed took two seconds. Long reporting lines are bug 1.
- Searching and filtering People, moving people in the tree by mouse and by keys, and the question
  before accepting on small and sideways screens.

### Bugs

**1. Preview freezes the tab for minutes when a list makes a long reporting line.** One slip in a
spreadsheet makes such a list: fill down from a row whose Manager is one less than its Number, and
both count up. It's the kind of mistake that the preview is there to catch.

1. Accept 400 hires, under the example's header. For n from 601 to 1000, the row is
   `hire,{n},Person N{n},OPS-610,393,Operations,Senior,London,Employee`.
2. Under `Action,Number,Manager`, stage `transfer,206,205`, `transfer,207,206` and so on, up to
   `transfer,1000,999`.
3. Click Preview.

- *Right answer:* the preview within seconds. It's 795 rows in a company of 1,000, and staging them
  took under 3 seconds, with the totals. The preview draws only 4 groups and 83 chains.
- *What it did:* the tab froze for 242 seconds, with nothing else running.
- On the sample alone, rows 206 to 600 take 9 seconds. Rows 2 to 600 take 33, and as long again for
  the next change that's staged while Preview is open. Rows 2 to 1000 hadn't finished after 500
  seconds, on a busy machine.

**2. A list separated by tabs is refused if a heading has a line break in it.** Paste this, or choose
it as a file, with a tab for each →. It was written by hand, as there's no spreadsheet here.

    Action→Number→"Last
    day"
    leave→566→Friday

- *Right answer:* "Last day is ignored" and one leaver, since README.md takes commas or tabs and
  ignores other columns. That's what the same text gives with commas. Tabs work too if the break is
  in a row's cell.
- *What it did:* it refused the list with "Line 1: The header has no Action column", which is untrue,
  and said `Action Number "Last is ignored`. With that column first, it says "Its quotation marks
  don't pair up", which is untrue too.

**3. People can't find a namesake by the name that it shows.** Stage
`hire,1001,Hugo Berg,ENG-410,16,Engineering,Senior,London,Employee`, and search People for
`Hugo Berg #1001`, or `#1001`.

- *Right answer:* his row, whose Name reads "Hugo Berg #1001". That's how the page names him, and
  Preview's search finds him by both.
- *What it did:* it found nobody. Searching for `1001` works.

### For the owner to decide

All were seen.

1. **Should it ask before accepting a recode without its updated rules?** Recode Mobile Apps as
   MOB-430 and click Update, so that the panel says "Nobody joins or leaves any group". Accept only
   the recode, and it makes 31 arrivals and 126 departures at once, with no question, since no group
   is emptied. The figures only come afterwards, and Undo works. It's the other side of the first
   review's second question, and the very harm that SPEC.md begins with.
2. **Should the CSV tell apart two groups of one name?** Delete Payroll Access, and create a new
   Payroll Access for FIN-120. Eight people each get an Arrival and then a Departure for "Payroll
   Access", and only the Why column shows that those are two groups. Someone who applies the rows in
   order removes eight people who should stay.
3. **Should a rule be staged while a value is typed but not picked?** Edit Payroll Access, and add
   "Office is not". Type Singapore and Enter, and then the misspelled Torronto and Enter. The second
   Enter stages the rule with Singapore alone, and closes the form. Clicking Stage drops even a
   well-spelled value that hasn't been picked. The staged entry does show what was kept, but a
   half-typed manager blocks Stage and says why.
