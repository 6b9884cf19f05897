# Notes

## Open questions about the spec
None.

## Rules that must always hold
1. The final batch is released only if every stage succeeded and everything balances.
2. A stage that drops, doubles or alters a claim, or does something that it wasn't allowed to do, is named, even if it exits successfully. A stage that mishandles an already damaged claim or line needn't be named, so long as the first culprit is and the batch is held.
3. A stage that did only what it's allowed to do is never blamed, whatever its claims are numbered and whatever order its records come out in.
4. Items split from a claim add up to its amount, to the cent.
5. A claim is called missing only after all of that stage's outputs have closed.
6. A lost claim and a duplicated one never cancel each other out.
7. A claim's journey shows every pipe that it went through, as it was in that pipe.
8. A journey never says that a batch was released when it wasn't, or that it wasn't when it was, whatever has since become of batch.csv and rejects.csv. An old folder has no record of the release, so its run, if it balanced, counts as released while batch.csv is byte for byte its batch.
9. A total that's given as what a claim's items add up to is the sum of all that came out, unless the line says what it leaves out.
10. A released batch's share of each claim lies between zero and the amount claimed, both included, whichever sign that has.
11. A run in which a pipe went over its limit is never released, and nothing is called missing from that stage.
12. Two different lines never look the same in a journey because a byte was replaced or left out. A line's ending, LF or CR LF, isn't part of the line, and a problem quotes only the first 60 bytes of an unreadable one.
13. Every watched value in a released batch and its rejects is as in the input, unless that record or its whole claim went through a stage that may change that field.
14. A stage is blamed for a change exactly if it made that change without permission. A change is a watched value that differs between a record that left a stage, by either pipe, and its source: the record that entered with the same number and item, or the whole claim with that number. A record with no source or several has no changes. An item has several sources if both it and its whole claim entered the stage.
15. `changes` lists every change once, and nothing else.
16. No comment reaches another stage, the batch or the rejects, whose other lines keep their exact bytes. A comment is a line that begins with `#`, in either pipe of a stage that may comment, unless it's a record whose number is a claim of the input. So no claim's record is taken for a comment.
17. A pipeline in which no stage may comment has no comments: a line that begins with `#` is read like any other.
18. No batch is released from an input that ends in the middle of a line.
19. No empty line reaches a stage, whether it ends in LF or CR LF.

## Other rules
- A record is one line, `CLAIM,ITEM,CENTS`, and any further fields are carried along without being compared, unless they're watched.
- A watched field's position has to fit in 64 bits, and be written without a point or an exponent. A name may be repeated in `may_change`, and `"watch": {}` watches nothing.
- A field that goes on after its closing quote, such as `"Ann" Lee`, isn't wholly in quotes, and nor is one with a space before its opening quote. Both are taken as written.
- A change counts even if the record's amount is wrong too, or an output is still open. Passing on an earlier stage's change isn't one, but changing it back is. A line that isn't a record has no changes, and is no record's source.
- A stage's changes come after its other problems, and count toward its printed 20. They're in the order of its main pipe's records, then its reject pipe's, and within a record by position. `changes` has that order within each stage.
- `changes` waits for, refuses and fails on a folder as a journey does, and ends with the same sentence about the release.
- An input with a claim that can't be followed, such as a repeated claim number or an amount that isn't a number, is refused before any stage starts.
- An input whose last line has no LF is refused as cut short, whatever else is wrong with it, and even if that line is only a carriage return. Empty lines count in the line's number.
- No stage may change an amount's value, though it may respell it. A split can show a deductible as a negative item.
- Claim numbers are compared exactly, so `007` isn't `7`. They're printable ASCII, with no spaces or quotes.
- An amount is any whole number of cents that fits in 64 bits, and may be zero or negative.
- A line that isn't a record or a comment holds the batch, and is blamed on the stage that made it. That includes a line with a carriage return inside it or a quoted field left open, which another program could read as more or fewer claims. It doesn't include one with a form feed or U+2028 in a further field.
- A `#` after a record that has no newline is part of that record, and no comment.
- Only LF ends a comment, so what follows a carriage return inside one is part of it. A comment that spells a record has no changes.
- A line that begins with `#` from a stage that may not comment is still sent on, even to a stage that may.
- A run from a version that took a claim's record for a comment is read back as it ran, so that claim's journey still calls it missing.
- In its pipe's copy, a comment ends like any line: a last one with no newline is given one, and one that's unfinished when the run is cut short is left out.
- A line of spaces isn't empty, and is unreadable. A line may end in CR LF, and a stage's last line with no newline is given one.
- An empty input balances, and releases an empty batch.
- Items aren't split again, renamed or joined. A stage that may split doesn't have to, and if it may also reject, it can reject some of a claim's items.
- A bad split's total leaves out the items that are reported as doubled, and then says "without the extras". If a claim reached the stage both whole and as items, the items that were only passed on count in both of the line's figures.
- A stage answers for everything that was sent its way, even if it stopped reading early.
- A stage that fails doesn't stop the others. They finish with what it wrote, and are balanced against that.
- A line counts against `--max-lines` from its first byte, so a last line with no newline counts too. The newline that it's given doesn't count against `--max-bytes`. The input file and a stage's standard error have no limit.
- A limit has to fit in 64 bits, like an amount.
- Every stage that's seen to go over a limit gets one line about it, for the pipe that was read past its limit first. That line is one of the stage's 20 printed problems, and isn't in a journey.
- Damage that a later stage undoes still holds the batch, and both stages are named.
- A declaration is refused if a stage or the batch has no pipe leading to it, or if a reject pipe leads straight to the batch.
- The limit of 200 characters on a stage's name is for new runs. An older folder with a longer name still gives its journeys.
- A log has all that its stage wrote to standard error, in order, however it was opened, and also while the stage is being stopped. Only its owner can read it. If it can't be written, there's a warning, and the run goes on.
- A process that holds only standard error isn't waited for, or stopped by a run that ends normally. A `cat` stays behind to add what it writes to the log, and ends with it.
- Stages have no terminal. When a run is cut short, the processes that its stages started get SIGTERM, and SIGKILL if they're still there 3 seconds later. That includes those in another process group, and those that a stage left behind, apart from the cases under "Stopping a run" in README.md's known limits.
- Ctrl-C, SIGTERM or SIGHUP holds the batch even if every stage has finished and balances, unless the release has begun. The run first finishes its audit and saves its report, and then ends by that signal. A second Ctrl-C kills it outright.
- The printed report has up to 20 problems for each stage, and up to 20 wrong shares, in the input's order. report.txt has them all.
- A wrong share isn't mentioned in a journey, and the journey of an earlier run keeps its ending, even if that run overpaid.
- batch.csv is the last file that the run puts in place, and the batch is released once it has. If the disk fails just after that, the exit code can be 3 with a good batch in place. If all that fails is recording the release, there's a warning and the exit code is 0.
- An `--out`, or a journey's folder, that names something other than a folder, or a path below such a thing, is refused with exit code 2. A folder that can't be made for another reason, such as its permissions or a link that leads nowhere, gives 3.
- A run whose folder is moved, removed or emptied while its stages run saves and releases nothing, and exits with 3. So does one whose `--out` is a link that has come to lead elsewhere. Another run may have that name by then.
- A journey also shows a line that isn't a record or a comment, if all that comes before its first comma, or the whole line, is the claim's number.
- Besides control characters and direction marks, the line and paragraph separators (U+2028 and U+2029) and the private characters U+10FE80 to U+10FEFF are shown as `\x` escapes, since the table can't show them as they are. An item's name in a problem such as "missing" isn't escaped, and can't have any of these.
- A journey is refused, with exit code 2, if the folder's pipeline.json or a copy in pipes/ has changed since the run. That's told by a checksum, which catches accidents and not forgery, and which a folder from an older version doesn't have.
- A journey that's asked for while a run is saving its files waits until the run has finished.
- A run that's killed outright before it has saved its evidence leaves no journeys. Run it again into a new folder. One that's cut off later may leave .batch-draft, which isn't a released batch.
