# Notes

## Open questions about the spec
None.

## Rules that must always hold
1. The final batch is released only if every stage succeeded and everything balances. It's never released from an input that ends in the middle of a line, or from a run in which a pipe went over its limit.
2. A stage that drops, doubles or alters a claim, or does something that it wasn't allowed to do, is named, even if it exits successfully. A stage that mishandles an already damaged claim or line needn't be named, so long as the first culprit is and the batch is held.
3. A stage that did only what it's allowed to do is never blamed, whatever its claims are numbered and whatever order its records come out in.
4. Items split from a claim add up to its amount, to the cent. A total that's reported for them is the sum of all that came out, unless the line says what it leaves out.
5. A claim is called missing only after all of that stage's outputs have closed, and a pipe that went over its limit never counts as closed.
6. A lost claim and a duplicated one never cancel each other out.
7. A released batch's share of each claim lies between zero and the amount claimed, both included, whichever sign that has.
8. A claim's journey shows every pipe that it went through, as it was in that pipe. Two different lines never look the same there because a byte was replaced or left out. A line's ending, LF or CR LF, isn't part of the line, and a problem quotes only the first 60 bytes of an unreadable one.
9. A journey never says that a batch was released when it wasn't, or that it wasn't when it was, whatever has since become of batch.csv and rejects.csv. An old folder has no record of the release, so its run, if it balanced, counts as released while batch.csv is byte for byte its batch.
10. Every watched value in a released batch and its rejects is as in the input, unless that record or its whole claim went through a stage that may change that field.
11. A stage is blamed for a change exactly if it made that change without permission, and `changes` lists every change once, and nothing else. A change is a watched value that differs, byte for byte, between a record that left a stage, by either pipe, and its source: the record that entered with the same number and item, or the whole claim with that number. A record with no source or several has no changes. An item has several if both it and its whole claim entered.
12. No comment reaches another stage, the batch or the rejects, whose other lines keep their exact bytes. Only the two pipes of a stage that may comment have comments, and no record of one of the input's claims is taken for one. Anywhere else, a line that begins with `#` is read like any other.
13. No empty line reaches a stage, whether it ends in LF or CR LF.

## Other rules
**Lines and records**
- Claim numbers are compared exactly, so `007` isn't `7`. They're printable ASCII, with no spaces or quotes.
- An amount is any whole number of cents that fits in 64 bits, and may be zero or negative.
- A line may end in CR LF, and a stage's last line with no newline is given one. Empty lines stay in the pipes' copies, and the batch and the rejects keep those that were written straight to them.
- A line of spaces is unreadable, and so is one with a carriage return inside it or a quoted field left open, which another program could read as more or fewer claims. Adding fields to an unreadable line, or changing those after the third, only passes it along.
- An input whose last line has no LF is refused as cut short, whatever else is wrong with it, and even if that line is only a carriage return. Empty lines count in the line's number.

**Stages**
- A declaration is refused if a stage or the batch has no pipe leading to it, or if a reject pipe leads straight to the batch.
- Items aren't split again, renamed or joined. A stage that may split doesn't have to, and if it may also reject, it can reject some of a claim's items.
- A stage answers for everything that was sent its way, even if it stopped reading early. One that fails doesn't stop the others, which are balanced against what it wrote.
- Damage that a later stage undoes still holds the batch, and both stages are named.
- A log has all that its stage wrote to standard error, in order, however it was opened, and also while the stage is being stopped. Only its owner can read it. If it can't be written, there's a warning, and the run goes on.
- A process that holds only standard error isn't waited for, or stopped by a run that ends normally. A `cat` stays behind to add what it writes to the log, and ends with it.

**Comments**
- A comment's `#` is its first byte, and the rest can be any bytes up to LF, even a carriage return. If there's a claim `#1001`, then `#1001,,100` is its record, while `#1001, checked` and `#total,2,150` are comments.
- A comment isn't counted in the report, isn't a problem, a rejection or a change, and isn't in a journey. In its pipe's copy it ends like any line: a last one is given a newline, and one that's unfinished when the run is cut short is left out.
- A stage that writes such a line without permission is blamed. If the next stage may comment, it's sent the line, but doesn't answer for it or count it in its `in`.

**Watched fields**
- A field's name has letters, digits, `-` and `_`. Its position fits in 64 bits, and has no point or exponent. No name or position may be in `watch` twice, though a name may be repeated in `may_change`. `"watch": {}` watches nothing.
- A field that's wholly in quotes is read without them, with `""` as one quote. Any other is taken as written, such as `"Ann" Lee` or one with a space before its opening quote. One that's absent is empty.
- A change counts even if the record's amount is wrong too, or an output is still open. Passing on an earlier stage's change isn't one, but changing it back is. A line that isn't a record has no changes, and is no record's source.
- A stage's changes are in the order of its main pipe's records, then its reject pipe's, and within a record by position. `changes` goes stage by stage, for a released or a held run, and marks the forbidden ones `(not allowed)`.

**Limits and stopping**
- A limit is a positive whole number that fits in 64 bits. The input file has none.
- A line counts against `--max-lines` from its first byte, even if it's empty or has no newline. The newline that it's given doesn't count against `--max-bytes`. A pipe that goes over keeps only the whole lines that fit.
- Stages have no terminal. When a run is cut short, the processes that they started get SIGTERM, and SIGKILL if they're still there 3 seconds later. That includes those in another process group, and those that a stage left behind, apart from README.md's known limits.
- Ctrl-C, SIGTERM or SIGHUP holds the batch even if every stage has finished and balances, unless the release has begun. The run first finishes its audit and saves its report, and then ends by that signal. A second Ctrl-C kills it outright.

**The report**
- The printed report has up to 20 problems for each stage, with its changes last, and report.txt has them all.
- Shares are only looked at once every stage balances. Up to 20 wrong ones are printed, in the input's order, and none is in a journey.
- A stage that's seen to go over a limit gets one problem about it, for the pipe that was read past its limit first. That isn't in a journey.
- A bad split's total leaves out the items that are reported as doubled, and then says "without the extras". If a claim reached the stage both whole and as items, the items that were only passed on count in both of the line's figures.
- In a journey's records, a changed value and a quoted unreadable line, a backslash is shown as `\\`, and some bytes as `\x` and two hex digits. Those are the bytes that aren't UTF-8, and those of control characters, direction marks, U+2028, U+2029 and U+10FE80 to U+10FEFF. An item's name can't have any such bytes, and isn't escaped in a problem such as "missing". The batch, the rejects and the pipes' copies are never escaped.

**The run's folder**
- batch.csv is the last file that the run puts in place, and the batch is released once it has. If the disk fails just after that, the exit code can be 3 with a good batch in place. If all that fails is recording the release in endings.json, there's a warning and the exit code is 0.
- A run that's killed before it has saved its evidence leaves no journeys. One that's cut off later may leave .batch-draft, which isn't a released batch. If it's cut off just before or after batch.csv appears, its journeys say that the release isn't known.
- A folder's name that leads to something other than a folder, or below such a thing, is refused with exit code 2. A folder that can't be made for another reason, such as its permissions or a link that leads nowhere, gives 3.
- A run whose folder is moved, removed or emptied while its stages run saves and releases nothing. Nor does one whose `--out` is a link that has come to lead elsewhere.

**Looking back**
- A journey also shows an unreadable line if all that comes before its first comma, or the whole line, is the claim's number.
- `journey` and `changes` wait for a run that's saving its files, and end with the same sentence about the release. Both refuse a folder whose pipeline.json or a copy in pipes/ has changed. That's told by a checksum, which catches accidents and not forgery.
- An older version's folder is read as it ran. It may have no checksums, a stage's name of over 200 characters or a released overpayment. If its run took a claim's record for a comment, that claim's journey calls it missing.
- If an old folder has no record of the release, its report.txt tells whether the run was held. The release isn't known without that report, or if the run balanced and batch.csv is gone or has changed.
